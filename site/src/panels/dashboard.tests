import test_tabs { css, wait }
import ../helpers {
  attribute, drawn_asphalt, hold, hurry_to_the_end, lower_frame_rate, map_marker, number,
  open_creek, position, read,
}

with test_tabs

test "the hopper starts full, and the clock at zero" {
  tab = open_creek()
  expect read(tab, "hopper") == "45.0 tons" and read(tab, "laid") == "0.0 laid of 45.0"
  expect read(tab, "time") == "0.00 s" and read(tab, "speed") == "0 mph"
}

test "the asphalt in the picture and the asphalt in the hopper add up to the load" {
  tab = open_creek()
  lower_frame_rate(tab)
  tab.key_down("right")
  for key in ["left", "up", "up", "down", "up", "up", "left", "down"] {
    tab.press(key)
    wait(1500ms)
    pounds = drawn_asphalt(tab).sum(column => column.depth)
    left = (90_000 - pounds) / 200
    expect read(tab, "hopper") == "{left / 10}.{left % 10} tons"
    expect attribute(tab, ".level div", "style") == "width: {(90_000 - pounds) / 900}%;"
    heap = attribute(tab, ".heap", "transform").cut_last(',').1?.strip_suffix(")") else ""
    expect number(heap).is_near(F64(90_000 - pounds) / 90_000.0, 0.0006)
    expect read(tab, "laid") == "{(450 - left) / 10}.{(450 - left) % 10} laid of 45.0"
  }

  // That was enough to empty it.
  expect read(tab, "hopper") == "0.0 tons" and tab.count(css(".gauge.low")) == 1
}

test "the map shows the same asphalt as the picture, and where the paver has got to" {
  tab = open_creek()
  hold(tab, "right", 1020ms)
  expect attribute(tab, ".map .laid", "points") == attribute(tab, ".asphalt", "points")
  expect attribute(tab, ".here", "d").starts_with("M1100.0,")
}

test "the clock starts after the countdown, and the map and the speed follow the bike" {
  tab = open_creek()
  hurry_to_the_end(tab)
  tab.key_down("up")
  wait(2s)
  expect read(tab, "time") == "0.00 s"
  wait(2400ms)
  expect 2.0 <= number(read(tab, "time").cut(' ').0) <= 2.1

  before = position(tab, ".bike").x
  wait(100ms)
  mph = F64(before - position(tab, ".bike").x) / 100.0 * 3600.0 / 1760.0
  expect number(read(tab, "speed").cut(' ').0).is_near(mph, 1.0)
  expect (map_marker(tab) - position(tab, ".bike").x).abs() < 100
}
