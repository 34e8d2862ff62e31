// Only a fresh press moves the lever.
import test_tabs { wait }
import ./helpers { hold, hurry_to, open_creek, open_hot_creek, position, read }

with test_tabs

test "a key that's held through G leaves the lever as the friend had it, until it's pressed afresh" {
  tab = open_hot_creek()
  tab.press("g")
  hurry_to(tab, 65)
  tab.key_down("down")
  tab.press("g")
  wait(1s)
  tab.key_up("down")
  expect position(tab, ".plate").x == 46_500 and read(tab, "tilt") == "Level"
  tab.press("down")
  expect read(tab, "tilt") == "Down 4%"
  hold(tab, "down", 1s)
  expect read(tab, "tilt") == "Down 32%"
}

test "a key that's held through U, N or the title leaves the lever level" {
  key = each("u", "n", "c")
  tab = open_creek()
  hurry_to(tab, 20)
  tab.press("n")
  tab.key_down("up")
  tab.press(key)
  if key == "c" { tab.click("Dry Creek") }
  wait(1s)
  tab.key_up("up")
  expect read(tab, "tilt") == "Level"
}

test "a key that's held through the shortest pause moves the lever no further" {
  tab = open_creek()
  tab.key_down("up")
  tab.press("p")
  tab.press("p")
  wait(1s)
  expect read(tab, "tilt") == "Up 4%"
}

test "a tap is one notch, though another key for that way has been held since before N" {
  tab = open_creek()
  tab.key_down("up")
  tab.press("n")
  tab.press("w")
  wait(1s)
  expect read(tab, "tilt") == "Up 4%"
}

test "a mouse that has held the slider since before N doesn't jog the lever back" {
  tab = open_creek()
  slider = tab.bounding_box("Tilt lever")
  (x, y) = (slider.width * 0.8, slider.height / 2.0)
  tab.point_at("Tilt lever", x, y)
  tab.pointer_down()
  expect read(tab, "tilt") == "Up 20%"
  tab.press("n")
  tab.point_at("Tilt lever", x + 1.0, y)
  tab.pointer_up()
  expect read(tab, "tilt") == "Level" and tab.value("Tilt lever") == "0"
}
