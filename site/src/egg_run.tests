// The egg run, as it's played through the page.
import test_tabs { BrowserTab, becomes_true, css, open_tab, wait }
import ./helpers {
  attribute, creek_link, dare_a_friend, drawn_asphalt, hold, hurry_to, hurry_to_the_end,
  lower_frame_rate, no_bests, open_creek, open_hot_creek, open_with_a_road, path_start, position,
  read, ride_flat_out, ride_time, shown_best, shown_bests,
}
import ./rules/course { Course }

with test_tabs

// The foreman's road, just after it's been ridden flat out with eggs.
fn after_an_egg_run(course: Course) -> BrowserTab {
  tab = open_with_a_road(course)
  tab.press("e")
  tab.press("u")
  ride_flat_out(tab)
  tab
}

test "the race is chosen at first, and each button switches to the other kind" {
  tab = open_tab("/")
  expect tab.has_text(css("header"), "Then race a motorcycle home")
  tab.click("Switch to egg run")
  expect tab.has_text(css("header"), "Then carry 48 eggs home")
  tab.click("Dry Creek")
  expect read(tab, "eggs") == "48" and read(tab, "broken") == "0 broken"
  tab.click("Switch to race")
  expect tab.count(css("#eggs")) == 0 and tab.is_visible("Start paving")

  hurry_to_the_end(tab)
  tab.click("Pause")
  tab.click("Switch to egg run")
  expect read(tab, "eggs") == "48"
  tab.click("Go on")
  ride_flat_out(tab)
  expect tab.is_visible("Hit too hard")
  tab.click("Switch to race")
  expect tab.count(css("#eggs, dialog")) == 0 and read(tab, "time") == "0.00 s"
  tab.press("c")
  expect tab.is_visible("Switch to egg run") and shown_bests(tab) == no_bests
}

// What shows of the road, the lever, the clock and the menus.
fn all_but_the_kind(tab: BrowserTab) -> List<Text> {
  tab.texts(css("#hopper, #time, #tilt, .countdown, .primary"))
    + [attribute(tab, ".here", "d"), attribute(tab, "#heat > :last-child", "style")]
    + drawn_asphalt(tab).map(column => "{column.top}")
}

fn expect_only_the_kind_to_change(tab: BrowserTab) {
  (before, crates) = (all_but_the_kind(tab), tab.count(css("#eggs")))
  tab.press("e")
  expect tab.count(css("#eggs")) == 1 - crates and all_but_the_kind(tab) == before
}

test "until the bike leaves the line, switching changes nothing else" {
  tab = open_creek()
  tab.press("up")
  expect_only_the_kind_to_change(tab)
  tab.press("left")
  hurry_to(tab, 10)
  expect_only_the_kind_to_change(tab)
  tab.press("p")
  expect_only_the_kind_to_change(tab)
  tab.press("p")
  hurry_to_the_end(tab)
  hold(tab, "up", 1s)
  expect_only_the_kind_to_change(tab)
  wait(5s)
  expect ride_time(tab) > 3000
  expect_only_the_kind_to_change(tab)
}

test "a road is raced and then ridden with eggs, and each kind keeps its own best" {
  set_time_limit(120s)
  tab = open_with_a_road(:creek)
  tab.press("u")
  hold(tab, "up", 4s)
  tab.press("e")
  tab.press("p")
  tab.press("e")
  expect not tab.is_visible("Switch to egg run") and tab.count(css("#eggs")) == 0
  tab.press("p")
  ride_flat_out(tab)
  expect read(tab, "time") == "7.94 s"
    and tab.texts(css(".receipt dd")) == ["2,206", "279", "2,485"]

  tab.press("e")
  expect tab.count(css("dialog")) == 0 and read(tab, "eggs") == "48"
  ride_flat_out(tab)
  expect read(tab, "time") == "7.94 s" and read(tab, "eggs") == "41"
  expect read(tab, "broken") == "7 broken"
  expect tab.texts(css(".receipt dt"))[2] == "Brought 41 whole eggs 50 points an egg"
  expect tab.texts(css(".receipt dd")) == ["2,206", "279", "2,050", "4,535"]
  expect tab.texts(css("dialog .medal")) == ["Silver"]
  expect read(tab, "standing") == "That’s your best yet. Gold is at 4,650."

  tab.reload()
  expect shown_best(tab, :creek) == "4,535" and tab.texts(css(".medal")) == ["Silver"]
  tab.press("e")
  expect shown_best(tab, :creek) == "2,485" and tab.texts(css(".medal")) == ["Gold"]
}

test "a best and a road from before there were egg runs are a race's best and anyone's road" {
  tab = open_with_a_road(:creek)
  saved = `{"best":{"creek":{"time":7900,"leftover":54943}}}`
  tab.store(:local, "records", saved)
  tab.reload()
  expect shown_best(tab, :creek) == "2,484" and tab.is_visible("Bring back my road on Dry Creek")
  tab.press("e")
  expect shown_best(tab, :creek) == "Play →" and tab.is_focused("Pothole Flats")
  tab.press("u")
  ride_flat_out(tab)
  tab.press("c")
  expect shown_best(tab, :creek) == "4,535" and tab.stored(:local, "records") == saved
}

test "a choice in another tab doesn't change a ride that's under way, or whose best it sets" {
  (first, total) = each(("race", "2,485"), ("egg run", "4,535"))
  tab = open_with_a_road(:creek)
  if first == "egg run" { tab.press("e") }
  tab.press("u")
  hold(tab, "up", 4s)
  other = open_tab("/")
  other.press("e")
  other.close()
  ride_flat_out(tab)
  expect tab.texts(css(".total dd")) == [total]
  tab.press("c")
  expect shown_best(tab, :creek) == "Play →"
  tab.click("Switch to {first}")
  expect shown_best(tab, :creek) == total
}

test "switching at the title leaves the foreman's ride alone, and it sets no best" {
  tab = open_tab("/")
  lower_frame_rate(tab)
  expect becomes_true(30s, () => tab.count(css(".bike")) == 1 and position(tab, ".bike").x < 90_000)
  tab.press("e")
  expect tab.is_visible("Switch to race") and position(tab, ".bike").x < 90_000
  expect tab.count(css(".crate")) == 0
  expect becomes_true(15s, () => tab.count(css(".ravine")) == 2)
  expect tab.stored_keys(:local) == ["kind"]
}

test "a link without eggs is a race, and leaves the player's choice alone" {
  open_tab("/").press("e")
  tab = open_hot_creek()
  tab.press("e")
  ride_flat_out(tab)
  tab.press("e")
  expect tab.texts(css(".total dd")) == ["2,267"] and not tab.is_visible("Switch to egg run")
  tab.press("c")
  tab.click("Switch to race")
  expect tab.is_visible("Switch to egg run")
}

test "a link with eggs is an egg run, which compares scores and changes nothing of the player's" {
  tab = open_tab("{creek_link}&eggs=44")
  expect tab.is_visible("A friend paved this road, and rode it home in 9.00 s with 44 whole eggs.")
  tab.press("e")
  ride_flat_out(tab)
  expect read(tab, "time") == "8.64 s" and read(tab, "eggs") == "44"
  expect tab.texts(css(".receipt dd")) == ["2,136", "131", "2,200", "4,467"]
  expect tab.texts(css("dialog .medal")) == ["Silver"] and not tab.is_visible("Switch to race")
  expect read(tab, "standing") == "You beat your friend’s 4,431 by 36 points."
  expect tab.is_visible("Redo this gap")
  expect tab.address() == "{creek_link}&eggs=44"

  tab.press("c")
  expect tab.address() == "/" and shown_best(tab, :creek) == "Play →"
  tab.click("Switch to egg run")
  expect shown_best(tab, :creek) == "Play →"
}

test "a slower ride beats a friend who broke more eggs" {
  tab = open_tab("{creek_link.replace("-9000-", "-8000-")}&eggs=0")
  ride_flat_out(tab)
  expect read(tab, "standing") == "You beat your friend’s 2,331 by 2,136 points."
}

test "an egg run's dare has its eggs, and the same ride ties with it" {
  tab = after_an_egg_run(:creek)
  link = dare_a_friend(tab)
  expect tab.is_visible("Link copied. Whoever opens it gets this road, and your score to beat.")
  expect link.contains("?road=creek-794") and link.ends_with("&eggs=41")

  friend = open_tab(link, browser: "friend")
  ride_flat_out(friend)
  expect read(friend, "standing") == "A tie with your friend’s 4,535."
}

test "a link with a bad count of eggs is damaged, and one without a road is no link" {
  tab = open_tab("{creek_link}&eggs{each("=49", "=-1", "=4.5", "=", "")}&from=chat")
  expect tab.is_visible("That link’s road is damaged, so here are the courses instead.")
  expect tab.address() == "/?from=chat" and tab.count(css(".course")) == 5

  tab.visit("/?eggs=49")
  expect not tab.is_visible("That link’s road is damaged, so here are the courses instead.")
  expect tab.address() == "/?eggs=49" and tab.is_visible("Switch to egg run")
}

test "a road of the player's own that follows a link's is of the player's own kind" {
  (has_chosen_eggs, link) = each((true, creek_link), (false, "{creek_link}&eggs=44"))
  tab = open_with_a_road(:mesa)
  if has_chosen_eggs { tab.press("e") }
  tab.visit(link)
  tab.press(each("n", "u"))
  expect (tab.count(css("#eggs")) == 1) == has_chosen_eggs and tab.address() == "/"
}

// The counts on the road's splats. The map has to have one for each of them, in the same place.
fn splats(tab: BrowserTab) -> List<Text> {
  counts = tab.texts(css(".world .splat"))
  expect tab.count(css(".map .splat")) == counts.size
  for i in 1..=counts.size {
    dot = path_start(tab, ".map > :nth-child({i} of .splat) .yolk")
    expect dot == position(tab, ".world > :nth-child({i} of .splat)")
  }

  counts
}

test "a knock leaves a splat on the asphalt, and the count and the crate follow every break" {
  tab = open_tab("{creek_link}&eggs=44")
  lower_frame_rate(tab)
  tab.key_down("up")
  expect tab.count(css(".bike .crate .egg")) == 4 and splats(tab).is_empty()
  expect becomes_true(10s, () => ride_time(tab) >= 4000)
  tab.key_up("up")
  expect becomes_true(1s, () => ride_time(tab) >= 4500)
  tab.key_down("up")
  while tab.count(css("dialog")) == 0 {
    broken = tab.texts(css(".world .splat")).sum(count => count.to_int() else 0)
    expect read(tab, "eggs") == "{48 - broken}"
    wait(100ms)
  }

  expect splats(tab) == ["12", "7", "2"] and tab.count(css(".bike .crate .egg")) == 3
  expect read(tab, "time") == "10.43 s" and tab.texts(css(".total dd")) == ["3,438"]
  last = position(tab, ".world > :nth-child(3 of .splat)")
  expect drawn_asphalt(tab).any(it => (it.x - last.x).abs() <= 250 and (it.top - last.y).abs() < 9)

  tab.key_up("up")
  tab.press("r")
  wait(4s)
  expect read(tab, "eggs") == "48" and splats(tab) == ["12", "7", "2"]
  hold(tab, "up", 200ms)
  expect splats(tab).is_empty()
}

test "splats stay while the course is paved again, until the next ride leaves the line" {
  set_time_limit(120s)
  tab = after_an_egg_run(:creek)
  tab.press("n")
  hurry_to_the_end(tab)
  wait(3s)
  expect splats(tab) == ["1", "6"] and read(tab, "eggs") == "48"
  tab.press("u")
  expect splats(tab) == ["1", "6"]
  hold(tab, "up", 2600ms)
  expect splats(tab).is_empty()
}

test "splats go for good once the course is left or the race is chosen" {
  set_time_limit(120s)
  steps = each(["All courses", "u"], ["Next: Pothole Flats", "u"], ["Pave again", "e"], ["e"])
  tab = after_an_egg_run(:creek)
  expect splats(tab) == ["1", "6"]
  for step in steps {
    if step.size == 1 { tab.press(step) } else { tab.click(step) }
  }

  expect tab.count(css(".splat")) == 0
  if tab.count(css("#eggs")) == 0 { tab.press("e") }
  expect tab.texts(css("h1")) == ["Dry Creek"] and read(tab, "eggs") == "48"
  expect tab.count(css(".splat")) == 0
}

test "a crash scores nothing, and leaves its splats" {
  tab = open_tab("/?road=badlands-9000-{"i".repeat(401)}&eggs=0")
  ride_flat_out(tab)
  expect tab.is_visible("Hit too hard") and tab.count(css(".receipt")) == 0
  expect splats(tab) == ["1", "1", "1"] and tab.count(css(".bike .crate")) == 1
}

test "once an egg run is home, G goes back to the biggest splat, and U undoes that" {
  set_time_limit(120s)
  tab = after_an_egg_run(:badlands)
  ten: List<Text> = ["1", "11", "1", "1", "11", "1", "1", "2", "8", "2"]
  finished = drawn_asphalt(tab)
  expect splats(tab) == ten and tab.texts(css(".total dd, dialog .medal")) == ["Bronze", "2,403"]
  expect position(tab, ".world > :nth-child(2 of .splat)").x == 153_564

  tab.click("Redo this gap")
  expect position(tab, ".plate").x == 137_500 and splats(tab) == ten and read(tab, "eggs") == "48"
  tab.press("u")
  expect drawn_asphalt(tab) == finished and tab.is_visible("Ride it") and splats(tab) == ten
}

test "the foreman advises a lower ramp only for eggs, and leaning forward before any jump" {
  has_eggs = each(false, true)
  tab = open_creek()
  if has_eggs { tab.press("e") }
  hurry_to(tab, 63)
  expect tab.has_text(css(".coach"), "lower than the blue line lands softer") == has_eggs
  hurry_to_the_end(tab)
  tab.key_down("up")
  expect becomes_true(10s, () => position(tab, ".bike").x < 95_000)
  expect tab.has_text(css(".coach"), "lean forward")
}
