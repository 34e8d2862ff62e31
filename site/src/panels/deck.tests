import test_tabs { css, wait }
import ../helpers { drawn_asphalt, hurry_to_the_end, open_creek, position, read }

with test_tabs

test "the pads become the bike's controls, and the countdown runs from three" {
  tab = open_creek()
  expect tab.texts(css(".pad")) == ["Level", "Hurry", "Tilt down", "Tilt up"]
  hurry_to_the_end(tab)
  expect tab.texts(css(".pad")) == ["Lean forward", "Lean back", "Brake", "Throttle"]
  expect tab.has_text(css(".coach"), "Hold the throttle")
  for word in ["3", "2", "1", "Go!"] {
    expect tab.texts(css(".countdown")) == [word]
    wait(800ms)
  }

  expect tab.count(css(".countdown")) == 0
  tab.hover("Throttle")
  tab.pointer_down()
  wait(1s)
  tab.pointer_up()
  expect position(tab, ".bike").x < 115_000 and tab.count(css(".held")) == 0
}

test "a touch that the browser takes away lets go of its pad" {
  tab = open_creek()
  tab.finger_down("Hurry", 10.0, 10.0)
  expect tab.texts(css(".held")) == ["Hurry"]
  tab.cancel_touch()
  expect tab.count(css(".held")) == 0
}

test "a pad that's let go at the title isn't still held in the next game" {
  tab = open_creek()
  tab.hover("Hurry")
  tab.pointer_down()
  expect tab.texts(css(".held")) == ["Hurry"]
  tab.press("c")
  tab.pointer_up()
  tab.click("Dry Creek")
  tab.click("Start paving")
  wait(1s)
  expect 8 <= drawn_asphalt(tab).size <= 10
}

test "a right click on a pad does nothing" {
  tab = open_creek()
  tab.right_click(each("Tilt up", "Hurry"))
  wait(1s)
  expect read(tab, "tilt") == "Level" and tab.is_visible("Start paving")
  expect tab.count(css(".held")) == 0
}
