import test_tabs { css, wait }
import ../helpers { attribute, drawn_asphalt, hold, hurry_to_the_end, lower_frame_rate, open_creek, open_hot_creek, position, read }

with test_tabs

test "keys, pads and the slider all move the lever" {
  tab = open_creek()
  tab.press("up")
  tab.press("w")
  expect read(tab, "tilt") == "Up 8%" and tab.value("Tilt lever") == "2"
  tab.click("Tilt down")
  expect read(tab, "tilt") == "Up 4%"
  tab.type("Tilt lever", "-5")
  expect read(tab, "tilt") == "Down 20%"
  tab.click("Level")
  expect read(tab, "tilt") == "Level"
}

test "a held key runs the lever to its stop, and the keyboard's own repeats add nothing" {
  tab = open_creek()
  tab.key_down("up")
  tab.key_repeat("up")
  expect read(tab, "tilt") == "Up 4%"
  wait(2s)
  expect read(tab, "tilt") == "Up 32%"
  tab.key_up("up")
  hold(tab, "down", 270ms)
  wait(1s)
  expect read(tab, "tilt") == "Up 20%"
}

test "the dial shows the plate lagging behind the lever, and the depth is the mat's" {
  tab = open_creek()
  tab.type("Tilt lever", "3")
  tab.click("Start paving")
  wait(400ms)
  expect drawn_asphalt(tab).size == 4
  expect attribute(tab, ".wanted", "transform") == "rotate(-13.1)"
  expect attribute(tab, ".reached", "transform") == "rotate(-6.8)"

  // The plate is at 194 mils, over a stone of 12.
  expect read(tab, "depth") == "7 in"
}

test "a direction stays held until both of its keys are let go" {
  tab = open_creek()
  tab.key_down("right")
  hold(tab, "d", 100ms)
  expect read(tab, "tilt") == "Level" and tab.texts(css(".held")) == ["Hurry"]
  tab.key_up("right")
  expect tab.count(css(".held")) == 0
}

test "the pads become the bike's controls, and the countdown runs from three" {
  tab = open_creek()
  expect tab.texts(css(".pad")) == ["Level", "Hurry", "Tilt down", "Tilt up"]
  hurry_to_the_end(tab)
  expect tab.texts(css(".pad")) == ["Lean forward", "Lean back", "Brake", "Throttle"]
  expect tab.has_text(css(".coach"), "Hold the throttle")
  for word in ["3", "2", "1", "Go!"] {
    expect tab.texts(css(".countdown")) == [word]
    wait(800ms)
  }

  expect tab.count(css(".countdown")) == 0
  tab.hover("Throttle")
  tab.pointer_down()
  wait(1s)
  tab.pointer_up()
  expect position(tab, ".bike").x < 115_000 and tab.count(css(".held")) == 0
}

test "a touch that the browser takes away lets go of its pad" {
  tab = open_creek()
  tab.finger_down("Hurry", 10.0, 10.0)
  expect tab.texts(css(".held")) == ["Hurry"]
  tab.cancel_touch()
  expect tab.count(css(".held")) == 0
}

test "a throttle that's taken up during a pause works as the ride goes on" {
  tab = open_hot_creek()
  lower_frame_rate(tab)
  tab.click("Ride it")
  wait(3s)
  tab.press("p")

  // A keyboard repeats only the last key to go down, so P ends Up's repeats.
  tab.key_down("up")
  tab.press("p")
  wait(2s)
  expect position(tab, ".bike").x < 112_000
}

test "a pad that's let go at the title isn't still held in the next game" {
  tab = open_creek()
  tab.hover("Hurry")
  tab.pointer_down()
  expect tab.texts(css(".held")) == ["Hurry"]
  tab.press("c")
  tab.pointer_up()
  tab.click("Dry Creek")
  tab.click("Start paving")
  wait(1s)
  expect 8 <= drawn_asphalt(tab).size <= 10
}

test "a right click on a pad does nothing" {
  tab = open_creek()
  tab.right_click(each("Tilt up", "Hurry"))
  wait(1s)
  expect read(tab, "tilt") == "Level" and tab.is_visible("Start paving")
  expect tab.count(css(".held")) == 0
}
