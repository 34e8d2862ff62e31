// Redoing part of a friend's road, as it's played through the page.
import test_tabs { BrowserTab, css, open_tab, wait }
import ./helpers {
  creek_link, dare_a_friend, drawn_asphalt, dropped_and_reloaded, hurry_to, hurry_to_the_end,
  open_hot_creek, open_with_a_road, pave_to_plan, position, read, ride_flat_out, shown_best,
}

with test_tabs

const badlands_link = "/?road=badlands-15000-{"I".repeat(401)}"

// Where the plate is, in mils, and what's in the hopper.
fn plate_and_hopper(tab: BrowserTab) -> (Int, Text) {
  (position(tab, ".plate").x, read(tab, "hopper"))
}

test "the button beside Ride it redoes a friend's road, and the dare goes on" {
  tab = open_hot_creek()
  theirs = drawn_asphalt(tab)
  tab.click("Redo this gap")
  wait(1s)
  expect plate_and_hopper(tab) == (46_500, "35.6 tons") and read(tab, "tilt") == "Level"
  expect drawn_asphalt(tab) == theirs[..94] and tab.is_visible("Start paving")

  tab.press("e")
  expect tab.count(css("#eggs")) == 0 and not tab.is_visible("Switch to egg run")
  expect tab.address() == creek_link and tab.count(css(".dare")) == 1
  hurry_to(tab, 50)
  expect drawn_asphalt(tab)[..94] == theirs[..94]
}

test "G is offered in a pause, but not once a race is home, just as on the player's own road" {
  tab = open_hot_creek()
  ride_flat_out(tab)
  tab.press("g")
  expect tab.count(css(".receipt")) == 1 and not tab.is_visible("Redo this gap")
  tab.press("r")
  tab.press("p")
  tab.click("Redo this gap")
  expect plate_and_hopper(tab) == (46_500, "35.6 tons")
}

test "the player's own road has no button beside Ride it" {
  tab = open_with_a_road(:creek)
  tab.press("u")
  expect tab.is_visible("Ride it") and not tab.is_visible("Redo this gap")
}

test "each G goes back a gap further, and none of them replaces the remembered road" {
  tab = open_with_a_road(:creek)
  tab.visit(badlands_link)
  for place in [(137_500, "18.4"), (81_500, "48.0"), (23_500, "60.6"), (23_500, "60.6")] {
    tab.press("g")
    expect plate_and_hopper(tab) == (place.0, "{place.1} tons")
  }

  tab.press("c")
  expect tab.is_visible("Bring back my road on Dry Creek")
}

// The letters of the creek link, with this many stations of climbing in place of its 11.
fn creek_letters(climb: Int) -> Text {
  "I".repeat(122) + "Q".repeat(climb) + "D".repeat(16) + "I".repeat(103 - climb)
}

// The tilts that those letters stand for. They're capitals, so it takes a hurry to pave the same.
fn creek_tilts(climb: Int) -> List<Int> {
  creek_letters(climb).bytes.map(letter => Int(letter) - Int('I'))
}

test "a lower ramp beats the friend on points, even in a slower ride, and is passed on" {
  set_time_limit(120s)
  (time, standing) = each(
    ("9000", "You beat your friend’s 2,231 by 179 points."),
    ("8640", "You beat your friend’s 2,267 by 143 points."),
  )
  tab = open_tab("/?road=creek-{time}-{creek_letters(11)}")
  tab.click("Redo this gap")
  pave_to_plan(tab, creek_tilts(9), is_hurrying: true)
  ride_flat_out(tab)
  expect read(tab, "time") == "8.68 s" and read(tab, "hopper") == "27.8 tons"
  expect tab.texts(css(".receipt dd")) == ["2,132", "278", "2,410"]
  expect read(tab, "standing") == standing and tab.stored_keys(:local).is_empty()
  expect dare_a_friend(tab) == "/?road=creek-8685-{creek_letters(9)}"
}

test "after two redos the score to beat is the same, and even the friend's own letters go by it" {
  set_time_limit(120s)
  tab = open_hot_creek()
  tab.click("Redo this gap")
  hurry_to_the_end(tab)
  ride_flat_out(tab)
  expect tab.is_visible("Hit too hard")
  tab.press("g")
  expect plate_and_hopper(tab) == (46_500, "35.6 tons")
  pave_to_plan(tab, creek_tilts(11), is_hurrying: true)
  for _ in 0..2 {
    ride_flat_out(tab)
    expect read(tab, "time") == "8.64 s" and tab.texts(css(".total dd")) == ["2,267"]
    expect read(tab, "standing") == "You beat your friend’s 2,231 by 36 points."
    tab.press("r")
  }

  tab.reload()
  ride_flat_out(tab)
  expect read(tab, "standing") == "You beat your friend by 0.36 s."
}

test "a friend's egg run is redone from its splat, and stays an egg run" {
  set_time_limit(120s)
  tab = open_tab("{creek_link}&eggs=44")
  ride_flat_out(tab)
  tab.click("Redo this gap")
  expect position(tab, ".plate").x == 46_500 and tab.texts(css(".world .splat")) == ["4"]
  expect (position(tab, ".world .splat").x - 62_000).abs() < 500

  pave_to_plan(tab, creek_tilts(10), is_hurrying: true)
  ride_flat_out(tab)
  expect read(tab, "time") == "8.43 s" and read(tab, "eggs") == "44"
  expect tab.texts(css(".total dd")) == ["4,572"]
  expect read(tab, "standing") == "You beat your friend’s 4,431 by 141 points."
  link = dare_a_friend(tab)
  expect link.starts_with("/?road=creek-843") and link.ends_with("-{creek_letters(10)}&eggs=44")
  expect tab.address() == "{creek_link}&eggs=44"
}

// The creek link, redone and paved on for a few yards, in a pause.
fn open_changed_creek(query: Str = "") -> BrowserTab {
  tab = open_tab("{creek_link}{query}")
  tab.click("Redo this gap")
  tab.press("up")
  hurry_to(tab, 52)
  tab.press("p")
  tab
}

test "a changed road comes back without the dare, and E works on it" {
  tab = open_changed_creek()
  before = (plate_and_hopper(tab), drawn_asphalt(tab))
  tab.press("c")
  expect tab.address() == "/" and tab.is_visible("Bring back my road on Dry Creek")
  tab.press("u")
  expect (plate_and_hopper(tab), drawn_asphalt(tab)) == before and read(tab, "tilt") == "Up 4%"
  expect not tab.screen().contains("friend") and tab.count(css("#eggs")) == 0
  tab.press("e")
  expect read(tab, "eggs") == "48"
}

test "U undoes N or G on a changed road, and gives the player's kind in place of the link's" {
  tab = open_changed_creek(query: "&eggs=44")
  before = (plate_and_hopper(tab), drawn_asphalt(tab))
  tab.press(each("n", "g"))
  tab.press("u")
  expect (plate_and_hopper(tab), drawn_asphalt(tab)) == before
  expect tab.address() == "/" and tab.count(css("#eggs, .dare")) == 0
  expect not tab.is_visible("Bring back my road")
}

test "a reload offers the friend's road as it came, and U then gives the changed one" {
  tab = open_changed_creek()
  before = (plate_and_hopper(tab), drawn_asphalt(tab))
  for _ in 0..each(1, 2) { tab.reload() }
  expect drawn_asphalt(tab).size > 220 and read(tab, "hopper") == "13.1 tons"
  expect tab.is_visible("Ride it") and (position(tab, ".bike").x - 118_000).abs() < 50
  expect tab.address() == creek_link
  tab.press("u")
  expect (plate_and_hopper(tab), drawn_asphalt(tab)) == before and tab.address() == "/"
}

test "a changed road outlasts a hidden page that the browser drops and reloads" {
  tab = open_changed_creek()
  tab.hide()
  reloaded = dropped_and_reloaded(tab)
  reloaded.press("u")
  expect drawn_asphalt(reloaded) == drawn_asphalt(tab)
}

test "a changed road sets no best of either kind, even once it's brought back and redone" {
  set_time_limit(180s)
  tab = open_hot_creek()
  tab.press("g")
  pave_to_plan(tab, creek_tilts(9), is_hurrying: true)
  tab.reload()
  tab.press("u")
  ride_flat_out(tab)
  expect tab.texts(css(".total dd")) == ["2,410"]
  expect read(tab, "standing") == "Part of this road came from a link, so it sets no best."

  tab.press("e")
  tab.press("g")
  pave_to_plan(tab, creek_tilts(10), is_hurrying: true)
  ride_flat_out(tab)
  expect tab.texts(css(".total dd")) == ["4,572"]
  expect read(tab, "standing")
    == "Part of this road came from a link, so it sets no best. Gold is at 4,650."
  expect tab.stored(:local, "records") is none and tab.stored(:local, "egg-records") is none

  // The same road is the player's own if it's paved from the start.
  tab.click("Pave again")
  pave_to_plan(tab, creek_tilts(10), is_hurrying: true)
  ride_flat_out(tab)
  tab.press("c")
  expect shown_best(tab, :creek) == "4,572"
}

test "the pause menu's offers follow a changed road from its dare to its coming back" {
  tab = open_hot_creek()
  tab.press("g")
  hurry_to(tab, 52)
  tab.press("g")
  tab.press("p")
  expect tab.texts(css("dialog button"))
    == ["Go on", "Pave your own N", "All courses C", "Sound on M", "Bring back my road U"]

  tab.press("u")
  tab.press("p")
  expect tab.texts(css("dialog button")) == [
    "Go on",
    "Redo this gap G",
    "Pave again N",
    "All courses C",
    "Sound on M",
    "Switch to egg run E",
  ]
}
