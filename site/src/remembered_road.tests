// Bringing a road back. leaving.tests has what a reload or a dropped page does to it.
import test_tabs { css, open_tab, wait }
import ./helpers {
  creek_link, dare_a_friend, drawn_asphalt, hurry_to, hurry_to_the_end, no_bests, offers,
  open_creek, pave_with_a_ramp, paving, position, read, ride_flat_out, shown_best, shown_bests,
}

with test_tabs

test "nothing is offered, and U does nothing, until a road has been thrown away" {
  tab = open_tab("/")
  tab.press("u")
  expect tab.count(css(".course")) == 5 and offers(tab).is_empty()
  tab.click("Dry Creek")
  tab.press("n")
  tab.press("up")
  tab.press("u")
  expect drawn_asphalt(tab).is_empty() and read(tab, "tilt") == "Up 4%" and offers(tab).is_empty()
}

test "the title, the start, the pause menu and a result each have a button for the road" {
  set_time_limit(120s)
  tab = open_creek()
  hurry_to(tab, 40)
  before = paving(tab)
  tab.press("c")
  tab.click("Bring back my road on Dry Creek")
  expect paving(tab) == before

  tab.press("n")
  tab.click("Bring back my road")
  expect paving(tab) == before

  tab.press("c")
  tab.click("Mesa Steps")
  expect offers(tab) == ["Bring back my road on Dry Creek"]
  hurry_to(tab, 5)
  expect offers(tab).is_empty()
  tab.click("Pause")
  tab.click("Bring back my road on Dry Creek")
  expect paving(tab) == before and tab.count(css("dialog")) == 0

  hurry_to_the_end(tab)
  ride_flat_out(tab)
  tab.click("Bring back my road on Mesa Steps")
  expect tab.texts(css("h1")) == ["Mesa Steps"] and tab.count(css("dialog")) == 0
}

test "the road that the player is on isn't offered, until the paver has changed it" {
  tab = open_creek()
  hurry_to(tab, 10)
  tab.press("n")
  tab.press("u")
  tab.press("p")
  tab.press("u")
  expect offers(tab).is_empty() and tab.is_visible("Go on")
  tab.press("p")
  hurry_to(tab, 12)
  tab.press("p")
  expect offers(tab, "dialog") == ["Bring back my road"]
}

test "a player who opens their own link can get the road back as their own" {
  set_time_limit(120s)
  tab = open_creek()
  pave_with_a_ramp(tab)
  ride_flat_out(tab)
  tab.visit(dare_a_friend(tab))
  expect tab.count(css(".dare")) == 1
  tab.click("Pause")
  tab.click("Bring back my road")
  expect tab.count(css(".dare")) == 0 and tab.is_visible("Ride it")
}

test "U undoes N, G or C, and leaves the paver waiting with the lever as it last paved" {
  key = each("n", "g", "c")
  tab = open_creek()
  hurry_to(tab, 50)
  tab.press("up")
  hurry_to(tab, 55)
  tab.type("Tilt lever", "-6")
  before = paving(tab)
  tab.press(key)
  wait(2s)
  tab.press("u")
  wait(2s)
  expect paving(tab) == before and read(tab, "tilt") == "Up 4%"
  tab.click("Start paving")
  wait(1s)
  expect drawn_asphalt(tab)[..before.asphalt.size] == before.asphalt
  expect 8 <= drawn_asphalt(tab).size - before.asphalt.size <= 10
}

test "U undoes two redos at once, since the paver didn't move between them" {
  tab = open_tab("/")
  tab.click("Pothole Flats")
  hurry_to(tab, 125)
  before = paving(tab)
  tab.press("g")
  expect position(tab, ".plate").x == 91_500 and read(tab, "hopper") == "34.0 tons"
  tab.press("g")
  expect position(tab, ".plate").x == 31_500 and read(tab, "hopper") == "50.0 tons"
  tab.press("u")
  wait(1s)
  expect paving(tab) == before and tab.is_visible("Start paving")
}

test "U can be undone, again and again" {
  tab = open_creek()
  hurry_to(tab, 40)
  long = paving(tab)
  tab.press("n")
  hurry_to(tab, 10)
  short = paving(tab)
  for _ in 0..2 {
    tab.press("u")
    expect paving(tab) == long
    tab.press("u")
    expect paving(tab) == short
  }
}

test "a finished road outlasts the title, waits on the line and gives the same ride" {
  set_time_limit(120s)
  tab = open_creek()
  pave_with_a_ramp(tab)
  ride_flat_out(tab)
  before = (drawn_asphalt(tab), read(tab, "time"), tab.texts(css(".total dd")))
  tab.press("c")
  wait(1m)
  tab.click("Mesa Steps")
  tab.press("u")
  wait(5s)
  expect tab.texts(css("h1")) == ["Dry Creek"] and tab.is_visible("Ride it")
  expect (position(tab, ".bike").x - 118_000).abs() < 50 and read(tab, "time") == "0.00 s"
  ride_flat_out(tab)
  expect (drawn_asphalt(tab), read(tab, "time"), tab.texts(css(".total dd"))) == before
}

test "U undoes Next" {
  set_time_limit(120s)
  tab = open_creek()
  pave_with_a_ramp(tab)
  ride_flat_out(tab)
  before = drawn_asphalt(tab)
  tab.click("Next: Pothole Flats")
  tab.press("u")
  expect drawn_asphalt(tab) == before and tab.is_visible("Ride it")
}

test "a road that's brought back from a friend's can set a record, and the friend's is gone" {
  set_time_limit(120s)
  tab = open_creek()
  pave_with_a_ramp(tab)
  own = drawn_asphalt(tab)
  tab.press("n")
  tab.visit(creek_link)
  for _ in 0..2 {
    tab.press("u")
    expect drawn_asphalt(tab) == own and tab.count(css(".dare")) == 0 and tab.address() == "/"
  }

  ride_flat_out(tab)
  score = tab.texts(css(".total dd"))
  tab.press("c")
  expect [shown_best(tab, :creek)] == score
}

test "a friend's road that's only ridden is never remembered, however it's left" {
  tab = open_creek()
  hurry_to(tab, 40)
  tab.press("p")
  before = paving(tab)
  tab.visit(creek_link)
  tab.reload()
  expect tab.count(css(".dare")) == 1
  ride_flat_out(tab)
  tab.press(each("c", "n"))
  expect tab.address() == "/"
  tab.reload()
  expect shown_bests(tab) == no_bests
  tab.press("u")
  expect paving(tab) == before
}

test "a redo doesn't stop a later, shorter road from being remembered" {
  tab = open_creek()
  hurry_to(tab, 50)
  tab.press("g")
  other = open_creek()
  hurry_to(other, 10)
  short = paving(other)
  other.close()
  tab.press("u")
  expect paving(tab) == short

  // Closing this one replaces the remembered road, so the short one now has to be saved afresh.
  third = open_creek()
  hurry_to(third, 50)
  third.press("g")
  third.press("n")
  hurry_to(third, 20)
  middling = paving(third)
  third.close()
  tab.press("u")
  expect paving(tab) == middling
  tab.press("u")
  expect paving(tab) == short
}

test "a saved road that can't be read is ignored, and the scores are kept" {
  tab = open_tab("/")
  tab.store(:local, "records", `{"best":{"mesa":{"time":10000,"leftover":0}}}`)
  tab.store(:local, "road", each(`{"course":"cre`, `{"course":"creek","moves":[],"to_go":0}`))
  tab.reload()
  tab.press("u")
  expect shown_best(tab, :mesa) == "2,000" and offers(tab).is_empty()

  tab.click("Dry Creek")
  hurry_to(tab, 10)
  before = paving(tab)
  tab.press("c")
  expect shown_best(tab, :mesa) == "2,000"
  tab.press("u")
  expect paving(tab) == before
}

test "a browser that can't save still brings a road back" {
  tab = open_creek()
  tab.set_storage_full(true)
  hurry_to(tab, 10)
  before = paving(tab)
  tab.press("n")
  tab.press("u")
  expect paving(tab) == before
}
