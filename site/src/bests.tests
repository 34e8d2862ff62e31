import test_tabs { css }
import ./helpers { open_with_a_road, read, ride_flat_out }

with test_tabs

test "gold on the last course is a first best, with no next medal and no next course" {
  tab = open_with_a_road(:leap)
  tab.press("u")
  ride_flat_out(tab)
  expect read(tab, "time") == "13.22 s"
    and tab.texts(css("dialog .medal, .total dd")) == ["Gold", "1,975"]
  expect read(tab, "standing") == "That’s your best yet."
  expect not tab.has_text(css("dialog"), "Next")
}

test "a score that equals the best isn't a new best" {
  tab = open_with_a_road(:creek)
  tab.press("u")
  for standing in ["That’s your best yet.", "Your best is 2,485."] {
    ride_flat_out(tab)
    expect tab.texts(css(".total dd")) == ["2,485"] and read(tab, "standing") == standing
    expect tab.has_text(css("dialog"), "Next")
    tab.press("r")
  }
}
