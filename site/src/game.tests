import test_tabs { becomes_true, css, open_tab }
import ./helpers { dare_a_friend, drawn_asphalt, foremans_tilts, hurry_to_the_end, no_bests, open_creek, open_hot_creek, pave_to_plan, pave_with_a_ramp, ride_flat_out, ride_time, shown_bests }
import ./rules/course { Course }

with test_tabs

test "a ride takes the same time however fast or slow the screen is" {
  set_time_limit(120s)
  var times = List<Int>()
  for rate in [4, 10, 37] {
    tab = open_hot_creek()
    tab.set_frame_rate(rate)
    tab.key_down("up")
    expect becomes_true(60s, () => tab.count(css(".receipt")) == 1)
    times.push(ride_time(tab))
    tab.close()
  }

  expect times[0] > 6000 and times.all(time => time == times[0])
}

test "a ride on a later course is scored, saved and shared as that course's" {
  set_time_limit(120s)
  tab = open_tab("/")
  tab.click("Pothole Flats")
  pave_to_plan(tab, foremans_tilts(:potholes))
  left = 120_000 - drawn_asphalt(tab).sum(column => column.depth)
  ride_flat_out(tab)
  points = 3000 - ride_time(tab) / 10 + left / 200
  expect tab.texts(css(".total dd")) == [points.with_commas()]
  expect 2000 <= points < 2200 and tab.texts(css("dialog .medal")) == ["Gold"]

  friend = open_tab(dare_a_friend(tab), browser: "friend")
  expect friend.texts(css("h1")) == ["Pothole Flats"]
    and drawn_asphalt(friend) == drawn_asphalt(tab)

  tab.click("All courses")
  expect shown_bests(tab) == ["Play →", points.with_commas(), "Play →", "Play →", "Play →"]
}

// The tests above and in title.tests do the same for the first two.
test "each of the last three courses saves its score as its own" {
  set_time_limit(180s)
  course = each(Course.mesa, Course.badlands, Course.leap)
  tab = open_tab("/")
  tab.click(course.title)
  pave_to_plan(tab, foremans_tilts(course))
  ride_flat_out(tab)
  var expected = copy no_bests
  expected[Int(course)] = tab.texts(css(".total dd"))[0]
  tab.reload()
  expect shown_bests(tab) == expected
}

test "a crash saves no score" {
  tab = open_creek()
  hurry_to_the_end(tab)
  ride_flat_out(tab)
  tab.click("All courses")
  expect shown_bests(tab) == no_bests
}

test "a score doesn't undo one that another tab has saved since this one opened" {
  tab = open_creek()
  pave_with_a_ramp(tab)
  tab.store(:local, "records", `{"best":{"mesa":{"time":10000,"leftover":0}}}`, is_heard: false)
  ride_flat_out(tab)
  score = tab.texts(css(".total dd"))
  tab.reload()
  expect shown_bests(tab) == score + ["Play →", "2,000", "Play →", "Play →"]
}
