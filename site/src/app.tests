import test_tabs { css, open_tab, wait }
import ./helpers { open_creek, open_hot_creek, ride_flat_out }

with test_tabs

test "the sound can be turned on, and stays on after a reload" {
  tab = open_creek()
  expect tab.attribute("Sound", "aria-pressed") == "false"
  tab.press("m")
  tab.reload()
  tab.click("Dry Creek")
  expect tab.attribute("Sound", "aria-pressed") == "true"
  tab.click("Sound")
  expect tab.attribute("Sound", "aria-pressed") == "false"
}

test "a ride with the sound on raises no error" {
  tab = open_tab("/?road=creek-9000-{"i".repeat(241)}")
  tab.set_frame_rate(10)
  tab.click("Sound")
  ride_flat_out(tab)
  expect tab.browser_messages().is_empty()
}

test "Escape doesn't leave the player without a result to choose from" {
  tab = open_tab("/?road=creek-9000-{"i".repeat(241)}")
  tab.set_frame_rate(10)
  ride_flat_out(tab)
  for _ in 0..3 { tab.press("escape") }
  tab.click("Ride again")
  expect tab.count(css("dialog")) == 0
}

test "the controls fit a phone either way up, and leave the road in view" {
  (width, height) = each((360, 700), (740, 360), (375, 553), (568, 320))
  tab = open_creek()
  tab.resize(width, height)
  wait(100ms)
  plate = tab.bounding_box(css(".plate"))
  for box in tab.bounding_boxes(css(".pad, .lever, .dashboard, .coach")) {
    expect box.x >= 0.0 and box.x + box.width <= F64(width) and box.y + box.height <= F64(height)
    expect not box.overlaps(plate)
  }
}

test "the score isn't cut off on the narrowest phone" {
  tab = open_hot_creek()
  tab.set_frame_rate(10)
  ride_flat_out(tab)
  tab.resize(320, 568)
  expect not tab.overflows_horizontally(css("dialog"))
}

test "nothing that a person presses makes the page fail" {
  set_time_limit(120s)
  tab = open_creek()
  tab.set_frame_rate(10)
  tab.run_random_steps(60)
  expect tab.count(css(".scene")) == 1
}
