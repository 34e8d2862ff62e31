// Random play, against a slow model of which road is open and which is remembered.
import random
import test_tabs { BrowserTab, open_tab }
import ./helpers { drawn_stations, dropped_and_reloaded, hold, lower_frame_rate, offers, paving }

with test_tabs

type Step = pave | pave_again | redo | courses | undo | reload | open_link

// A road takes three steps to reach its second gap, so paving comes up most often.
const likely_steps: List<Step> = Step.all + [Step.pave, Step.pave, Step.pave, Step.redo, Step.undo]

// A road is Pothole Flats, and level. The friend strolled and the player hurries, so two lengths
// tell which it is: its own, and that of the friend's part.
data Laid { stations: Int = 0, friends: Int = 0 }

// Where the player is. `link` is the friend's road as it came.
type Place = title | link | paving(road: Laid, has_moved: Bool)

// The tickets' rules, in their own terms.
data Model {
  place: Place = :paving(Laid {}, false),
  is_dared: Bool = false,
  remembered: Laid? = none,
}

fn Model.go_to(edit self, place: Place, is_dared: Bool = false) {
  if @place is :paving(road, true) { @remembered = road }
  @place = place
  @is_dared = is_dared
}

fn Model.road(self) -> Laid {
  match @place {
    :title => Laid {}
    :link => Laid { stations: 321, friends: 321 }
    :paving(road, _) => road
  }
}

fn Model.offer(self) -> Laid? {
  if not @is_dared and @remembered == @road() { none } else { @remembered }
}

fn take_step(tab: BrowserTab, edit model: Model, step: Step) {
  match step {
    :pave => {
      if model.place == :title { tab.click("Pothole Flats") }
      if model.place == :link or drawn_stations(tab) > 200 { return }
      hold(tab, "right", 3200ms)
      model.place = :paving(Laid { ..model.road(), stations: drawn_stations(tab) }, true)
    }
    :pave_again => {
      tab.press("n")
      if model.place != :title { model.go_to(:paving(Laid {}, false)) }
    }
    :redo => {
      tab.press("g")
      (road, is_dared) = (model.road(), model.is_dared)
      if road.stations > 64 {
        stations = if road.stations > 184 { 184 } else { 64 }
        redone = Laid { stations, friends: min(road.friends, stations) }
        model.go_to(:paving(redone, false), is_dared: is_dared)
      }
    }
    :courses => {
      tab.press("c")
      model.go_to(:title)
    }
    :undo => {
      tab.press("u")
      if model.offer() is some(road) { model.go_to(:paving(road, true)) }
    }
    :reload => {
      tab.reload()
      if model.is_dared { model.go_to(:link, is_dared: true) } else { model.go_to(:title) }
    }
    :open_link => {
      tab.visit("/?road=potholes-9000-{"i".repeat(321)}")
      model.go_to(:link, is_dared: true)
    }
  }
}

// `pick` chooses each step, given where the player is.
fn expect_the_page_to_follow_the_model(pick: fn(Model) -> Step) {
  tab = open_tab("/")
  tab.click("Pothole Flats")
  var model = Model {}
  for _ in 0..40 {
    lower_frame_rate(tab)
    step = pick(model)
    take_step(tab, edit model, step)
    expect tab.address().contains("road=") == model.is_dared
    expect tab.is_visible("Mesa Steps") == (model.place == :title)
    if model.place is :paving(road, _) { expect drawn_stations(tab) == road.stations }
    expect tab.is_visible("Ride it") == (model.place == :link)
    if model.place == :title or tab.is_visible("Start paving") {
      expect offers(tab).is_empty() == (model.offer() is none)
      expect tab.is_visible("Switch to egg run") == not model.is_dared
    }
  }
}

test "whatever the player does, the road that comes back is the one that the rules name" {
  set_time_limit(3m)
  var rng = random.new(each(1, 2, 3, 4))
  expect_the_page_to_follow_the_model(_ => likely_steps[rng.below(likely_steps.size)])
}

test "the right road comes back for a player who keeps going back to a friend's" {
  set_time_limit(3m)
  var rng = random.new(each(5, 6, 7))
  expect_the_page_to_follow_the_model(model => {
    if model.road().friends == 0 and rng.below(2) == 0 { return :open_link }
    if model.place == :link and rng.below(3) > 0 { return :redo }
    likely_steps[rng.below(likely_steps.size)]
  })
}

// Up to four steps, on whatever the tab has open.
fn play_a_little(tab: BrowserTab, edit model: Model, edit rng: random.Rng) {
  steps: List<Step> = Step.all + [Step.pave, Step.pave, Step.courses, Step.undo, Step.undo]
  for _ in 0..=rng.below(4) {
    lower_frame_rate(tab)
    take_step(tab, edit model, steps[rng.below(steps.size)])
  }
}

test "a dropped page remembers the road that a reload does, whatever either tab has done" {
  set_time_limit(3m)
  var rng = random.new(each(1, 2, 3, 4)), model = Model { place: :title }
  tab = open_tab("/")
  for _ in 0..8 {
    play_a_little(tab, edit model, edit rng)
    tab.hide()

    other = open_tab("/")
    var others = Model { place: :title, remembered: model.remembered }
    play_a_little(other, edit others, edit rng)
    other.close()
    others.go_to(:title)
    model.remembered = others.remembered

    dropped = dropped_and_reloaded(tab)
    tab.show()
    take_step(tab, edit model, :reload)
    expect dropped.stored(:local, "road") == tab.stored(:local, "road")
    dropped.close()
  }
}
