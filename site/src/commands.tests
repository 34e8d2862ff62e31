import random
import test_tabs { BrowserTab, css, open_tab, wait }
import ./helpers {
  Column, Spot, attribute, creek_link, dare_a_friend, drawn_asphalt, drawn_stations,
  dropped_and_reloaded, hold, hurry_to, hurry_to_the_end, lower_frame_rate, no_bests, open_creek,
  pave_with_a_ramp, position, read, ride_flat_out, shown_best, shown_bests,
}

with test_tabs

// All that the page shows of a road that's being paved.
data Paving {
  course: List<Text>,
  asphalt: List<Column>,
  heat: List<Text>,
  hopper: Text,
  plate: Spot,
}

fn paving(tab: BrowserTab) -> Paving {
  Paving {
    course: tab.texts(css("h1")),
    asphalt: drawn_asphalt(tab),
    heat: [":first-child", ":last-child"].map(stop => attribute(tab, "#heat > {stop}", "style")),
    hopper: read(tab, "hopper"),
    plate: position(tab, ".plate"),
  }
}

// The labels of the buttons that bring a road back, among those inside `place`.
fn offers(tab: BrowserTab, place: Str = "main") -> List<Text> {
  button = "{place} [aria-label^='Bring back']"
  if tab.count(css(button)) == 0 { [] } else { [attribute(tab, button, "aria-label")] }
}

test "nothing is offered, and U does nothing, until a road has been thrown away" {
  tab = open_tab("/")
  tab.press("u")
  expect tab.count(css(".course")) == 5 and offers(tab).is_empty()
  tab.click("Dry Creek")
  tab.press("n")
  tab.press("up")
  tab.press("u")
  expect drawn_asphalt(tab).is_empty() and read(tab, "tilt") == "Up 4%" and offers(tab).is_empty()
}

test "the title, the start, the pause menu and a result each have a button for the road" {
  set_time_limit(120s)
  tab = open_creek()
  hurry_to(tab, 40)
  before = paving(tab)
  tab.press("c")
  tab.click("Bring back my road on Dry Creek")
  expect paving(tab) == before

  tab.press("n")
  tab.click("Bring back my road")
  expect paving(tab) == before

  tab.press("c")
  tab.click("Mesa Steps")
  expect offers(tab) == ["Bring back my road on Dry Creek"]
  hurry_to(tab, 5)
  expect offers(tab).is_empty()
  tab.click("Pause")
  tab.click("Bring back my road on Dry Creek")
  expect paving(tab) == before and tab.count(css("dialog")) == 0

  hurry_to_the_end(tab)
  ride_flat_out(tab)
  tab.click("Bring back my road on Mesa Steps")
  expect tab.texts(css("h1")) == ["Mesa Steps"] and tab.count(css("dialog")) == 0
}

test "the road that the player is on isn't offered, until the paver has changed it" {
  tab = open_creek()
  hurry_to(tab, 10)
  tab.press("n")
  tab.press("u")
  tab.press("p")
  tab.press("u")
  expect offers(tab).is_empty() and tab.is_visible("Go on")
  tab.press("p")
  hurry_to(tab, 12)
  tab.press("p")
  expect offers(tab, "dialog") == ["Bring back my road"]
}

test "a player who opens their own link can get the road back as their own" {
  set_time_limit(120s)
  tab = open_creek()
  pave_with_a_ramp(tab)
  ride_flat_out(tab)
  tab.visit(dare_a_friend(tab))
  expect tab.count(css(".dare")) == 1
  tab.click("Pause")
  tab.click("Bring back my road")
  expect tab.count(css(".dare")) == 0 and tab.is_visible("Ride it")
}

test "U undoes N, G or C, and leaves the paver waiting with the lever as it last paved" {
  key = each("n", "g", "c")
  tab = open_creek()
  hurry_to(tab, 50)
  tab.press("up")
  hurry_to(tab, 55)
  tab.type("Tilt lever", "-6")
  before = paving(tab)
  tab.press(key)
  wait(2s)
  tab.press("u")
  wait(2s)
  expect paving(tab) == before and read(tab, "tilt") == "Up 4%"
  tab.click("Start paving")
  wait(1s)
  expect drawn_asphalt(tab)[..before.asphalt.size] == before.asphalt
  expect 8 <= drawn_asphalt(tab).size - before.asphalt.size <= 10
}

test "U undoes two redos at once, since the paver didn't move between them" {
  tab = open_tab("/")
  tab.click("Pothole Flats")
  hurry_to(tab, 125)
  before = paving(tab)
  tab.press("g")
  expect position(tab, ".plate").x == 91_500 and read(tab, "hopper") == "34.0 tons"
  tab.press("g")
  expect position(tab, ".plate").x == 31_500 and read(tab, "hopper") == "50.0 tons"
  tab.press("u")
  wait(1s)
  expect paving(tab) == before and tab.is_visible("Start paving")
}

test "U can be undone, again and again" {
  tab = open_creek()
  hurry_to(tab, 40)
  long = paving(tab)
  tab.press("n")
  hurry_to(tab, 10)
  short = paving(tab)
  for _ in 0..2 {
    tab.press("u")
    expect paving(tab) == long
    tab.press("u")
    expect paving(tab) == short
  }
}

test "a finished road outlasts the title, waits on the line and gives the same ride" {
  set_time_limit(120s)
  tab = open_creek()
  pave_with_a_ramp(tab)
  ride_flat_out(tab)
  before = (drawn_asphalt(tab), read(tab, "time"), tab.texts(css(".total dd")))
  tab.press("c")
  wait(1m)
  tab.click("Mesa Steps")
  tab.press("u")
  wait(5s)
  expect tab.texts(css("h1")) == ["Dry Creek"] and tab.is_visible("Ride it")
  expect (position(tab, ".bike").x - 118_000).abs() < 50 and read(tab, "time") == "0.00 s"
  ride_flat_out(tab)
  expect (drawn_asphalt(tab), read(tab, "time"), tab.texts(css(".total dd"))) == before
}

test "U undoes Next" {
  set_time_limit(120s)
  tab = open_creek()
  pave_with_a_ramp(tab)
  ride_flat_out(tab)
  before = drawn_asphalt(tab)
  tab.click("Next: Pothole Flats")
  tab.press("u")
  expect drawn_asphalt(tab) == before and tab.is_visible("Ride it")
}

test "a road that's brought back from a friend's can set a record, and the friend's is gone" {
  set_time_limit(120s)
  tab = open_creek()
  pave_with_a_ramp(tab)
  own = drawn_asphalt(tab)
  tab.press("n")
  tab.visit(creek_link)
  for _ in 0..2 {
    tab.press("u")
    expect drawn_asphalt(tab) == own and tab.count(css(".dare")) == 0 and tab.address() == "/"
  }

  ride_flat_out(tab)
  score = tab.texts(css(".total dd"))
  tab.press("c")
  expect [shown_best(tab, :creek)] == score
}

test "a road outlasts a reload, or the closing of its page" {
  is_closed = each(false, true)
  var tab = open_creek()
  hurry_to(tab, 40)
  tab.press("p")
  before = paving(tab)
  if is_closed {
    tab.close()
    tab = open_tab("/")
  } else {
    tab.reload()
  }

  expect offers(tab) == ["Bring back my road on Dry Creek"]
  tab.press("u")
  expect paving(tab) == before
}

test "neither an unpaved road nor the title's replaces the remembered one at a reload" {
  tab = open_creek()
  hurry_to(tab, 50)
  before = paving(tab)
  tab.press("g")
  tab.reload()
  wait(1s)
  tab.reload()
  tab.click("Mesa Steps")
  tab.reload()
  tab.press("u")
  expect paving(tab) == before
}

test "a friend's road that's only ridden is never remembered, however it's left" {
  tab = open_creek()
  hurry_to(tab, 40)
  tab.press("p")
  before = paving(tab)
  tab.visit(creek_link)
  tab.reload()
  expect tab.count(css(".dare")) == 1
  ride_flat_out(tab)
  tab.press(each("c", "n"))
  expect tab.address() == "/"
  tab.reload()
  expect shown_bests(tab) == no_bests
  tab.press("u")
  expect paving(tab) == before
}

test "a road isn't thrown away while it's open, even in a hidden tab" {
  first = open_creek()
  hurry_to(first, 20)
  lost = paving(first)
  first.press("n")
  hurry_to(first, 10)
  first.hide()
  open = paving(first)

  second = open_tab("/")
  second.press("u")
  expect paving(second) == lost
  first.close()
  second.press("u")
  expect paving(second) == open
}

test "a redo doesn't stop a later, shorter road from being remembered" {
  tab = open_creek()
  hurry_to(tab, 50)
  tab.press("g")
  other = open_creek()
  hurry_to(other, 10)
  short = paving(other)
  other.close()
  tab.press("u")
  expect paving(tab) == short

  // Closing this one replaces the remembered road, so the short one now has to be saved afresh.
  third = open_creek()
  hurry_to(third, 50)
  third.press("g")
  third.press("n")
  hurry_to(third, 20)
  middling = paving(third)
  third.close()
  tab.press("u")
  expect paving(tab) == middling
  tab.press("u")
  expect paving(tab) == short
}

test "a road outlasts a hidden page that the browser drops and reloads" {
  tab = open_creek()
  hurry_to(tab, 20)
  tab.hide()
  before = paving(tab)
  reloaded = dropped_and_reloaded(tab)
  reloaded.press("u")
  expect paving(reloaded) == before
}

test "so does one that was brought back, though another tab has thrown a road away since" {
  first = open_tab("/")
  first.click("Mesa Steps")
  hurry_to(first, 20)
  before = paving(first)
  first.press("c")
  first.press("u")
  first.hide()

  second = open_creek()
  hurry_to(second, 5)
  second.press("c")

  reloaded = dropped_and_reloaded(first)
  expect offers(reloaded) == ["Bring back my road on Mesa Steps"]
  reloaded.press("u")
  expect paving(reloaded) == before
}

test "a tab that was once hidden doesn't bring up its old road at a later load" {
  tab = open_creek()
  hurry_to(tab, 20)
  tab.hide()
  tab.show()
  expect tab.stored(:session, "hidden-road") == "null"
  tab.press("n")
  hurry_to(tab, 10)
  before = paving(tab)
  tab.press("n")
  tab.reload()
  tab.press("u")
  expect paving(tab) == before
}

test "a saved road that can't be read is ignored, and the scores are kept" {
  tab = open_tab("/")
  tab.store(:local, "records", `{"best":{"mesa":{"time":10000,"leftover":0}}}`)
  tab.store(:local, "road", each(`{"course":"cre`, `{"course":"creek","moves":[],"to_go":0}`))
  tab.reload()
  tab.press("u")
  expect shown_best(tab, :mesa) == "2,000" and offers(tab).is_empty()

  tab.click("Dry Creek")
  hurry_to(tab, 10)
  before = paving(tab)
  tab.press("c")
  expect shown_best(tab, :mesa) == "2,000"
  tab.press("u")
  expect paving(tab) == before
}

test "U and E are the only commands at the title" {
  tab = open_creek()
  hurry_to(tab, 10)
  tab.press("c")
  for key in ["n", "g", "r", "p", "m", "c", "right"] { tab.press(key) }
  expect tab.count(css(".course")) == 5 and tab.stored(:local, "sound") is none
}

test "a browser that can't save still brings a road back" {
  tab = open_creek()
  tab.set_storage_full(true)
  hurry_to(tab, 10)
  before = paving(tab)
  tab.press("n")
  tab.press("u")
  expect paving(tab) == before
}

type Step = pave | pave_again | redo | courses | undo | reload | open_link

// A road takes three steps to reach its second gap, so paving comes up most often.
const likely_steps: List<Step> = Step.all + [Step.pave, Step.pave, Step.pave, Step.redo, Step.undo]

// A road is Pothole Flats, and level. The friend strolled and the player hurries, so two lengths
// tell which it is: its own, and that of the friend's part.
data Laid { stations: Int = 0, friends: Int = 0 }

// Where the player is. `link` is the friend's road as it came.
type Place = title | link | paving(road: Laid, has_moved: Bool)

// The tickets' rules, in their own terms.
data Model {
  place: Place = :paving(Laid {}, false),
  is_dared: Bool = false,
  remembered: Laid? = none,
}

fn Model.go_to(edit self, place: Place, is_dared: Bool = false) {
  if @place is :paving(road, true) { @remembered = road }
  @place = place
  @is_dared = is_dared
}

fn Model.road(self) -> Laid {
  match @place {
    :title => Laid {}
    :link => Laid { stations: 321, friends: 321 }
    :paving(road, _) => road
  }
}

fn Model.offer(self) -> Laid? {
  if not @is_dared and @remembered == @road() { none } else { @remembered }
}

fn take_step(tab: BrowserTab, edit model: Model, step: Step) {
  match step {
    :pave => {
      if model.place == :title { tab.click("Pothole Flats") }
      if model.place == :link or drawn_stations(tab) > 200 { return }
      hold(tab, "right", 3200ms)
      model.place = :paving(Laid { ..model.road(), stations: drawn_stations(tab) }, true)
    }
    :pave_again => {
      tab.press("n")
      if model.place != :title { model.go_to(:paving(Laid {}, false)) }
    }
    :redo => {
      tab.press("g")
      (road, is_dared) = (model.road(), model.is_dared)
      if road.stations > 64 {
        stations = if road.stations > 184 { 184 } else { 64 }
        redone = Laid { stations, friends: min(road.friends, stations) }
        model.go_to(:paving(redone, false), is_dared: is_dared)
      }
    }
    :courses => {
      tab.press("c")
      model.go_to(:title)
    }
    :undo => {
      tab.press("u")
      if model.offer() is some(road) { model.go_to(:paving(road, true)) }
    }
    :reload => {
      tab.reload()
      if model.is_dared { model.go_to(:link, is_dared: true) } else { model.go_to(:title) }
    }
    :open_link => {
      tab.visit("/?road=potholes-9000-{"i".repeat(321)}")
      model.go_to(:link, is_dared: true)
    }
  }
}

// `pick` chooses each step, given where the player is.
fn expect_the_page_to_follow_the_model(pick: fn(Model) -> Step) {
  tab = open_tab("/")
  tab.click("Pothole Flats")
  var model = Model {}
  for _ in 0..40 {
    lower_frame_rate(tab)
    step = pick(model)
    take_step(tab, edit model, step)
    expect tab.address().contains("road=") == model.is_dared
    expect tab.is_visible("Mesa Steps") == (model.place == :title)
    if model.place is :paving(road, _) { expect drawn_stations(tab) == road.stations }
    expect tab.is_visible("Ride it") == (model.place == :link)
    if model.place == :title or tab.is_visible("Start paving") {
      expect offers(tab).is_empty() == (model.offer() is none)
      expect tab.is_visible("Switch to egg run") == not model.is_dared
    }
  }
}

test "whatever the player does, the road that comes back is the one that the rules name" {
  set_time_limit(3m)
  var rng = random.new(each(1, 2, 3, 4))
  expect_the_page_to_follow_the_model(_ => likely_steps[rng.below(likely_steps.size)])
}

test "so it is for a player who keeps going back to a friend's road" {
  set_time_limit(3m)
  var rng = random.new(each(5, 6, 7))
  expect_the_page_to_follow_the_model(model => {
    if model.road().friends == 0 and rng.below(2) == 0 { return :open_link }
    if model.place == :link and rng.below(3) > 0 { return :redo }
    likely_steps[rng.below(likely_steps.size)]
  })
}

// Up to four steps, on whatever the tab has open.
fn play_a_little(tab: BrowserTab, edit model: Model, edit rng: random.Rng) {
  steps: List<Step> = Step.all + [Step.pave, Step.pave, Step.courses, Step.undo, Step.undo]
  for _ in 0..=rng.below(4) {
    lower_frame_rate(tab)
    take_step(tab, edit model, steps[rng.below(steps.size)])
  }
}

test "a dropped page remembers the road that a reload does, whatever either tab has done" {
  set_time_limit(3m)
  var rng = random.new(each(1, 2, 3, 4)), model = Model { place: :title }
  tab = open_tab("/")
  for _ in 0..8 {
    play_a_little(tab, edit model, edit rng)
    tab.hide()

    other = open_tab("/")
    var others = Model { place: :title, remembered: model.remembered }
    play_a_little(other, edit others, edit rng)
    other.close()
    others.go_to(:title)
    model.remembered = others.remembered

    dropped = dropped_and_reloaded(tab)
    tab.show()
    take_step(tab, edit model, :reload)
    expect dropped.stored(:local, "road") == tab.stored(:local, "road")
    dropped.close()
  }
}
