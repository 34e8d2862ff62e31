// The egg run, as it's played through the page.
import test_tabs { BrowserTab, becomes_true, css, open_tab, wait }
import ./helpers {
  attribute, drawn_asphalt, hold, hurry_to, hurry_to_the_end, open_creek, open_hot_creek,
  open_with_a_road, position, read, ride_flat_out, ride_time,
}

with test_tabs

// What the title's cards show.
fn bests(tab: BrowserTab) -> List<Text> { tab.texts(css(".standing b")) }

fn best_on_creek(tab: BrowserTab) -> Text { bests(tab)[0] }

test "the race is chosen at first, and each button switches to the other kind" {
  tab = open_tab("/")
  expect tab.has_text(css("header"), "Then race a motorcycle home")
  tab.click("Switch to egg run")
  expect tab.has_text(css("header"), "Then carry 48 eggs home")
  tab.click("Dry Creek")
  expect read(tab, "eggs") == "48" and read(tab, "broken") == "0 broken"
  tab.click("Switch to race")
  expect tab.count(css("#eggs")) == 0 and tab.is_visible("Start paving")

  hurry_to_the_end(tab)
  tab.click("Pause")
  tab.click("Switch to egg run")
  expect read(tab, "eggs") == "48"
  tab.click("Go on")
  ride_flat_out(tab)
  expect tab.is_visible("Hit too hard")
  tab.click("Switch to race")
  expect tab.count(css("#eggs, dialog")) == 0 and read(tab, "time") == "0.00 s"
  tab.press("c")
  expect tab.is_visible("Switch to egg run") and bests(tab) == List.filled(5, "Play →")
}

// What shows of the road, the lever, the clock and the menus.
fn all_but_the_kind(tab: BrowserTab) -> List<Text> {
  tab.texts(css("#hopper, #time, #tilt, .countdown, .primary"))
    + [attribute(tab, ".here", "d"), attribute(tab, "#heat > :last-child", "style")]
    + drawn_asphalt(tab).map(column => "{column.top}")
}

fn expect_only_the_kind_to_change(tab: BrowserTab) {
  (before, crates) = (all_but_the_kind(tab), tab.count(css("#eggs")))
  tab.press("e")
  expect tab.count(css("#eggs")) == 1 - crates and all_but_the_kind(tab) == before
}

test "until the bike leaves the line, switching changes nothing else" {
  tab = open_creek()
  tab.press("up")
  expect_only_the_kind_to_change(tab)
  tab.press("left")
  hurry_to(tab, 10)
  expect_only_the_kind_to_change(tab)
  tab.press("p")
  expect_only_the_kind_to_change(tab)
  tab.press("p")
  hurry_to_the_end(tab)
  hold(tab, "up", 1s)
  expect_only_the_kind_to_change(tab)
  wait(5s)
  expect ride_time(tab) > 3000
  expect_only_the_kind_to_change(tab)
}

test "a road is raced and then ridden with eggs, and each kind keeps its own best" {
  set_time_limit(120s)
  tab = open_with_a_road(:creek)
  tab.press("u")
  hold(tab, "up", 4s)
  tab.press("e")
  tab.press("p")
  tab.press("e")
  expect not tab.is_visible("Switch to egg run") and tab.count(css("#eggs")) == 0
  tab.press("p")
  ride_flat_out(tab)
  expect read(tab, "time") == "7.94 s"
    and tab.texts(css(".receipt dd")) == ["2,206", "279", "2,485"]

  tab.press("e")
  expect tab.count(css("dialog")) == 0 and read(tab, "eggs") == "48"
  ride_flat_out(tab)
  expect read(tab, "time") == "7.94 s" and read(tab, "eggs") == "41"
  expect read(tab, "broken") == "7 broken"
  expect tab.texts(css(".receipt dt"))[2] == "Brought 41 whole eggs 50 points an egg"
  expect tab.texts(css(".receipt dd")) == ["2,206", "279", "2,050", "4,535"]
  expect tab.texts(css("dialog .medal")) == ["Silver"]
  expect read(tab, "standing") == "That’s your best yet. Gold is at 4,650."

  tab.reload()
  expect best_on_creek(tab) == "4,535" and tab.texts(css(".medal")) == ["Silver"]
  tab.press("e")
  expect best_on_creek(tab) == "2,485" and tab.texts(css(".medal")) == ["Gold"]
}

test "a best and a road from before there were egg runs are a race's best and anyone's road" {
  tab = open_with_a_road(:creek)
  saved = `{"best":{"creek":{"time":7900,"leftover":54943}}}`
  tab.store(:local, "records", saved)
  tab.reload()
  tab.set_frame_rate(10)
  expect best_on_creek(tab) == "2,484" and tab.is_visible("Bring back my road on Dry Creek")
  tab.press("e")
  expect best_on_creek(tab) == "Play →" and tab.is_focused("Pothole Flats")
  tab.press("u")
  ride_flat_out(tab)
  tab.press("c")
  expect best_on_creek(tab) == "4,535" and tab.stored(:local, "records") == saved
}

test "a choice in another tab doesn't change a ride that's under way, or whose best it sets" {
  (first, total) = each(("race", "2,485"), ("egg run", "4,535"))
  tab = open_with_a_road(:creek)
  if first == "egg run" { tab.press("e") }
  tab.press("u")
  hold(tab, "up", 4s)
  other = open_tab("/")
  other.press("e")
  other.close()
  ride_flat_out(tab)
  expect tab.texts(css(".total dd")) == [total]
  tab.press("c")
  expect best_on_creek(tab) == "Play →"
  tab.click("Switch to {first}")
  expect best_on_creek(tab) == total
}

test "switching at the title leaves the foreman's ride alone, and it sets no best" {
  tab = open_tab("/")
  tab.set_frame_rate(10)
  expect becomes_true(30s, () => tab.count(css(".bike")) == 1 and position(tab, ".bike").x < 90_000)
  tab.press("e")
  expect tab.is_visible("Switch to race") and position(tab, ".bike").x < 90_000
  expect becomes_true(15s, () => tab.count(css(".ravine")) == 2)
  expect tab.stored_keys(:local) == ["kind"]
}

test "a link without eggs is a race, and leaves the player's choice alone" {
  open_tab("/").press("e")
  tab = open_hot_creek()
  tab.set_frame_rate(10)
  tab.press("e")
  ride_flat_out(tab)
  tab.press("e")
  expect tab.texts(css(".total dd")) == ["2,267"] and not tab.is_visible("Switch to egg run")
  tab.press("c")
  tab.click("Switch to race")
  expect tab.is_visible("Switch to egg run")
}
