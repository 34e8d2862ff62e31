import test_tabs { css, open_tab }
import ./helpers {
  dare_a_friend, drawn_asphalt, foremans_tilts, hurry_to_the_end, no_bests, open_creek,
  open_with_a_road, pave_to_plan, pave_with_a_ramp, read, ride_flat_out, ride_time, shown_best,
  shown_bests,
}

with test_tabs

test "gold on the last course is a first best, with no next medal and no next course" {
  tab = open_with_a_road(:leap)
  tab.press("u")
  ride_flat_out(tab)
  expect read(tab, "time") == "13.22 s"
    and tab.texts(css("dialog .medal, .total dd")) == ["Gold", "1,975"]
  expect read(tab, "standing") == "That’s your best yet."
  expect not tab.has_text(css("dialog"), "Next")
}

test "a score that equals the best isn't a new best" {
  tab = open_with_a_road(:creek)
  tab.press("u")
  for standing in ["That’s your best yet.", "Your best is 2,485."] {
    ride_flat_out(tab)
    expect tab.texts(css(".total dd")) == ["2,485"] and read(tab, "standing") == standing
    expect tab.has_text(css("dialog"), "Next")
    tab.press("r")
  }
}

test "a ride on a later course is scored, saved and shared as that course's" {
  set_time_limit(120s)
  tab = open_tab("/")
  tab.click("Pothole Flats")
  pave_to_plan(tab, foremans_tilts(:potholes))
  left = 120_000 - drawn_asphalt(tab).sum(column => column.depth)
  ride_flat_out(tab)
  points = 3000 - ride_time(tab) / 10 + left / 200
  expect tab.texts(css(".total dd")) == [points.with_commas()]
  expect 2000 <= points < 2200 and tab.texts(css("dialog .medal")) == ["Gold"]

  friend = open_tab(dare_a_friend(tab), browser: "friend")
  expect friend.texts(css("h1")) == ["Pothole Flats"]
    and drawn_asphalt(friend) == drawn_asphalt(tab)

  tab.click("All courses")
  expect shown_bests(tab) == ["Play →", points.with_commas(), "Play →", "Play →", "Play →"]
}

// Other tests here do the same for the first two.
test "each of the last three courses saves its score as its own" {
  set_time_limit(180s)
  course = each(Course.mesa, Course.badlands, Course.leap)
  tab = open_tab("/")
  tab.click(course.title)
  pave_to_plan(tab, foremans_tilts(course))
  ride_flat_out(tab)
  var expected = copy no_bests
  expected[Int(course)] = tab.texts(css(".total dd"))[0]
  tab.reload()
  expect shown_bests(tab) == expected
}

test "a crash saves no score" {
  tab = open_creek()
  hurry_to_the_end(tab)
  ride_flat_out(tab)
  tab.click("All courses")
  expect shown_bests(tab) == no_bests
}

test "a score doesn't undo one that another tab has saved since this one opened" {
  tab = open_creek()
  pave_with_a_ramp(tab)
  tab.store(:local, "records", `{"best":{"mesa":{"time":10000,"leftover":0}}}`, is_heard: false)
  ride_flat_out(tab)
  score = tab.texts(css(".total dd"))
  tab.reload()
  expect shown_bests(tab) == score + ["Play →", "2,000", "Play →", "Play →"]
}

// These are worth 2,484 points on Dry Creek and 1,750 on Pothole Flats.
const saved =
  `{"best":{"creek":{"time":7900,"leftover":54943},"potholes":{"time":13000,"leftover":10000}}}`

test "a score is kept after a reload, and the next course is offered" {
  tab = open_creek()
  pave_with_a_ramp(tab)
  ride_flat_out(tab)
  score = tab.texts(css(".total dd"))
  tab.click("Next: Pothole Flats")
  expect tab.texts(css("h1")) == ["Pothole Flats"] and tab.is_visible("Start paving")
  tab.reload()
  expect [shown_best(tab, :creek)] == score and tab.is_focused("Pothole Flats")
}

test "a worse ride leaves the best score alone" {
  tab = open_creek()
  tab.store(:local, "records", saved)
  pave_with_a_ramp(tab)
  ride_flat_out(tab)
  expect read(tab, "standing") == "Your best is 2,484. Gold is at 2,400."
  tab.click("All courses")
  expect tab.texts(css(".medal")) == ["Gold", "Silver"]
  expect shown_bests(tab) == ["2,484", "1,750", "Play →", "Play →", "Play →"]
}

test "saved scores that can't be read are passed over" {
  tab = open_tab("/")
  tab.store(:local, "records", `{"best":{"creek":{"time":-1}}}`)
  tab.reload()
  expect tab.count(css(".course")) == 5 and tab.count(css(".medal")) == 0
}
