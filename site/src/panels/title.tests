import test_tabs { becomes_true, css, open_blank_tab, open_tab, wait }
import ../helpers { drawn_asphalt, lower_frame_rate, open_creek, position, read }

with test_tabs

test "each course opens with its own land and load" {
  (title, tons, ravines) = each(
    ("Dry Creek", "45.0 tons", 1),
    ("Pothole Flats", "60.0 tons", 2),
    ("Mesa Steps", "65.0 tons", 2),
    ("The Badlands", "70.0 tons", 3),
    ("Midnight Leap", "70.0 tons", 3),
  )
  tab = open_tab("/")
  tab.click(title)
  expect tab.texts(css("h1")) == [title] and read(tab, "hopper") == tons
  expect tab.count(css(".ravine")) == ravines and drawn_asphalt(tab).is_empty()
}

test "the foreman plays behind the title, heeds no keys and sets no record" {
  tab = open_tab("/")
  lower_frame_rate(tab)
  tab.press("n")
  tab.press("escape")
  expect becomes_true(30s, () => tab.count(css(".bike")) == 1 and position(tab, ".bike").x < 100)
  expect becomes_true(5s, () => tab.count(css(".ravine")) == 2)
  expect tab.count(css("dialog")) == 0 and tab.count(css(".medal")) == 0
}

test "a key that's still held from the game doesn't hurry the foreman" {
  var places = List<Int>()
  for is_held in [false, true] {
    tab = open_creek()
    tab.key_down("right")
    if not is_held { tab.key_up("right") }
    tab.press("c")
    wait(1s)
    places.push(position(tab, ".plate").x)
    tab.close()
  }

  // He starts at 71.5 yards, and covers half a yard every 110 ms.
  expect 75_700 < places[0] < 76_200
  expect places[1] == places[0]
}

test "the title stands still for someone who asks for less motion" {
  tab = open_blank_tab()
  tab.set_reduced_motion(true)
  tab.visit("/")
  before = position(tab, ".plate")
  wait(1s)
  expect position(tab, ".plate") == before
}
