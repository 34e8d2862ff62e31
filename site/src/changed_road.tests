// Redoing part of a friend's road, as it's played through the page.
import test_tabs { BrowserTab, css, open_tab, wait }
import ./helpers {
  creek_link, drawn_asphalt, hurry_to, open_hot_creek, open_with_a_road, position, read,
  ride_flat_out,
}

with test_tabs

const badlands_link = "/?road=badlands-15000-{"I".repeat(401)}"

// Where the plate is, in mils, and what's in the hopper.
fn plate_and_hopper(tab: BrowserTab) -> (Int, Text) {
  (position(tab, ".plate").x, read(tab, "hopper"))
}

test "the button beside Ride it cuts a friend's road back, and the dare goes on" {
  tab = open_hot_creek()
  theirs = drawn_asphalt(tab)
  tab.click("Redo this gap")
  wait(1s)
  expect plate_and_hopper(tab) == (46_500, "35.6 tons") and read(tab, "tilt") == "Level"
  expect drawn_asphalt(tab) == theirs[..94] and tab.is_visible("Start paving")

  tab.press("e")
  expect tab.count(css("#eggs")) == 0 and not tab.is_visible("Switch to egg run")
  expect tab.address() == creek_link and tab.count(css(".dare")) == 1
  hurry_to(tab, 50)
  expect drawn_asphalt(tab)[..94] == theirs[..94]
}

test "the lever is as the friend had it there" {
  tab = open_tab("/?road=creek-9000-{"I".repeat(93)}k{"G".repeat(147)}")
  tab.press("g")
  expect position(tab, ".plate").x == 46_500 and read(tab, "tilt") == "Up 8%"
}

test "G is offered in a pause, but not once a race is home, just as on the player's own road" {
  tab = open_hot_creek()
  tab.set_frame_rate(10)
  ride_flat_out(tab)
  tab.press("g")
  expect tab.count(css(".receipt")) == 1 and not tab.is_visible("Redo this gap")
  tab.press("r")
  tab.press("p")
  tab.click("Redo this gap")
  expect plate_and_hopper(tab) == (46_500, "35.6 tons")
}

test "the player's own road has no button beside Ride it" {
  tab = open_with_a_road(:creek)
  tab.press("u")
  expect tab.is_visible("Ride it") and not tab.is_visible("Redo this gap")
}

test "each G goes back a gap further, and none of them replaces the remembered road" {
  tab = open_with_a_road(:creek)
  tab.visit(badlands_link)
  for place in [(137_500, "18.4"), (81_500, "48.0"), (23_500, "60.6"), (23_500, "60.6")] {
    tab.press("g")
    expect plate_and_hopper(tab) == (place.0, "{place.1} tons")
  }

  tab.press("c")
  expect tab.is_visible("Bring back my road on Dry Creek")
}
