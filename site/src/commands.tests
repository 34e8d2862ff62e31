// Redoing a gap and paving again, and which commands there are at the title.
import test_tabs { css, open_tab, wait }
import ./helpers {
  drawn_asphalt, hold, hurry_to, hurry_to_the_end, open_creek, pave_with_a_ramp, position, read,
  ride_flat_out,
}

with test_tabs

test "U and E are the only commands at the title" {
  tab = open_creek()
  hurry_to(tab, 10)
  tab.press("c")
  for key in ["n", "g", "r", "p", "m", "c", "right"] { tab.press(key) }
  expect tab.count(css(".course")) == 5 and tab.stored(:local, "sound") is none
}

test "paving again empties the road, fills the hopper and levels the lever" {
  tab = open_creek()
  tab.press("up")
  hold(tab, "right", 1s)
  tab.click("Pause")
  expect not tab.is_visible("Ride again")
  tab.click("Pave again")
  wait(1s)
  expect drawn_asphalt(tab).is_empty() and tab.is_visible("Start paving")
  expect read(tab, "hopper") == "45.0 tons" and read(tab, "tilt") == "Level"
}

test "after a crash, the gap can be paved again without losing the road before it" {
  tab = open_creek()
  hurry_to_the_end(tab)
  kept = drawn_asphalt(tab)[..94]
  ride_flat_out(tab)
  tab.click("Redo this gap")
  expect drawn_asphalt(tab) == kept and tab.count(css(".bike")) == 0
  tenths = (90_000 - kept.sum(column => column.depth)) / 200
  expect read(tab, "hopper") == "{tenths / 10}.{tenths % 10} tons"

  pave_with_a_ramp(tab)
  ride_flat_out(tab)
  expect tab.count(css(".receipt")) == 1 and not tab.is_visible("Redo this gap")
}

test "until the paver moves again, a redo is of the gap before, and says so" {
  tab = open_tab("/")
  tab.click("Pothole Flats")
  hurry_to(tab, 125)
  tab.click("Pause")
  tab.click("Redo this gap")
  expect position(tab, ".plate").x == 91_500 and read(tab, "hopper") == "34.0 tons"
  tab.click("Pause")
  expect tab.is_visible("Redo the gap before") and not tab.is_visible("Redo this gap")

  tab.click("Go on")
  hurry_to(tab, 92)
  tab.click("Pause")
  tab.click("Redo this gap")
  expect position(tab, ".plate").x == 91_500
  tab.click("Pause")
  tab.click("Redo the gap before")
  expect position(tab, ".plate").x == 31_500 and read(tab, "hopper") == "50.0 tons"
}
