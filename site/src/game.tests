import test_tabs { becomes_true, css, wait }
import ./helpers {
  attribute, drawn_asphalt, hurry_to_the_end, open_creek, open_hot_creek, position, read, ride_time,
}

with test_tabs

test "a ride takes the same time however fast or slow the screen is" {
  set_time_limit(120s)
  var times = List<Int>()
  for rate in [4, 10, 37] {
    tab = open_hot_creek()
    tab.set_frame_rate(rate)
    tab.key_down("up")
    expect becomes_true(60s, () => tab.count(css(".receipt")) == 1)
    times.push(ride_time(tab))
    tab.close()
  }

  expect times[0] > 6000 and times.all(time => time == times[0])
}

test "trying again just after a crash doesn't bring its result up later" {
  tab = open_creek()
  hurry_to_the_end(tab)
  tab.key_down("up")
  expect becomes_true(20s, () => position(tab, ".bike").x < 66_000)
  wait(700ms)
  tab.press("r")
  wait(4s)
  expect tab.count(css("dialog")) == 0 and read(tab, "time").starts_with("1.")
}

test "a pause stops the paver and the cooling, and hears a key that's let go meanwhile" {
  key = each("p", "escape")
  tab = open_creek()
  tab.key_down("right")
  wait(1s)
  tab.press(key)
  before = (drawn_asphalt(tab), attribute(tab, "#heat > :first-child", "style"))
  tab.key_up("right")
  wait(10s)
  expect (drawn_asphalt(tab), attribute(tab, "#heat > :first-child", "style")) == before
  tab.press(key)
  wait(1s)
  expect 8 <= drawn_asphalt(tab).size - before.0.size <= 10
}
