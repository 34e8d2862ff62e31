// The lever: what moves it, what its dial shows, and where the game puts it.
import test_tabs { BrowserTab, open_tab, wait }
import ./helpers {
  attribute, drawn_asphalt, drawn_stations, hold, hurry_to, lower_frame_rate, open_creek,
  open_hot_creek, position, read, saved_road,
}

with test_tabs

test "keys, pads and the slider all move the lever" {
  tab = open_creek()
  tab.press("up")
  tab.press("w")
  expect read(tab, "tilt") == "Up 8%" and tab.value("Tilt lever") == "2"
  tab.click("Tilt down")
  expect read(tab, "tilt") == "Up 4%"
  tab.type("Tilt lever", "-5")
  expect read(tab, "tilt") == "Down 20%"
  tab.click("Level")
  expect read(tab, "tilt") == "Level"
}

test "a held key runs the lever to its stop, and the keyboard's own repeats add nothing" {
  tab = open_creek()
  tab.key_down("up")
  tab.key_repeat("up")
  expect read(tab, "tilt") == "Up 4%"
  wait(2s)
  expect read(tab, "tilt") == "Up 32%"
  tab.key_up("up")
  hold(tab, "down", 270ms)
  wait(1s)
  expect read(tab, "tilt") == "Up 20%"
}

test "the dial shows the plate lagging behind the lever, and the depth is the mat's" {
  tab = open_creek()
  tab.type("Tilt lever", "3")
  tab.click("Start paving")
  wait(400ms)
  expect drawn_asphalt(tab).size == 4
  expect attribute(tab, ".wanted", "transform") == "rotate(-13.1)"
  expect attribute(tab, ".reached", "transform") == "rotate(-6.8)"

  // The plate is at 194 mils, over a stone of 12.
  expect read(tab, "depth") == "7 in"
}

test "redoing a gap puts the lever back as it was there" {
  tab = open_creek()
  lower_frame_rate(tab)
  tab.press("down")
  hold(tab, "right", 5s)
  tab.type("Tilt lever", "6")
  wait(1s)
  tab.press("g")
  expect read(tab, "tilt") == "Down 4%" and position(tab, ".plate").x == 46_500
}

test "redoing a friend's gap puts the lever as they had it there" {
  tab = open_tab("/?road=creek-9000-{"I".repeat(93)}k{"G".repeat(147)}")
  tab.press("g")
  expect position(tab, ".plate").x == 46_500 and read(tab, "tilt") == "Up 8%"
}

test "a key that's held through G leaves the lever as the friend had it, until it's pressed afresh" {
  tab = open_hot_creek()
  tab.press("g")
  hurry_to(tab, 65)
  tab.key_down("down")
  tab.press("g")
  wait(1s)
  tab.key_up("down")
  expect position(tab, ".plate").x == 46_500 and read(tab, "tilt") == "Level"
  tab.press("down")
  expect read(tab, "tilt") == "Down 4%"
  hold(tab, "down", 1s)
  expect read(tab, "tilt") == "Down 32%"
}

test "a key that's held through U, N or the title leaves the lever level" {
  key = each("u", "n", "c")
  tab = open_creek()
  hurry_to(tab, 20)
  tab.press("n")
  tab.key_down("up")
  tab.press(key)
  if key == "c" { tab.click("Dry Creek") }
  wait(1s)
  tab.key_up("up")
  expect read(tab, "tilt") == "Level"
}

test "a key that's held through the shortest pause moves the lever no further" {
  tab = open_creek()
  tab.key_down("up")
  tab.press("p")
  tab.press("p")
  wait(1s)
  expect read(tab, "tilt") == "Up 4%"
}

test "a tap is one notch, though another key for that way has been held since before N" {
  tab = open_creek()
  tab.key_down("up")
  tab.press("n")
  tab.press("w")
  wait(1s)
  expect read(tab, "tilt") == "Up 4%"
}

test "a pad that's held through N leaves the lever level, and a fresh hold moves it" {
  tab = open_creek()
  tab.finger_down("Tilt up", 10.0, 10.0)
  tab.press("n")
  wait(1s)
  tab.finger_up()
  expect read(tab, "tilt") == "Level"
  tab.finger_down("Tilt up", 10.0, 10.0)
  wait(1s)
  expect read(tab, "tilt") == "Up 32%"
}

test "a key that's held through N still hurries the paver" {
  tab = open_creek()
  tab.key_down("right")
  tab.press("n")
  tab.click("Start paving")
  wait(1s)
  expect drawn_stations(tab) > 15
}

test "a mouse that has held the slider since before N doesn't jog the lever back" {
  tab = open_creek()
  slider = tab.bounding_box("Tilt lever")
  (x, y) = (slider.width * 0.8, slider.height / 2.0)
  tab.point_at("Tilt lever", x, y)
  tab.pointer_down()
  expect read(tab, "tilt") == "Up 20%"
  tab.press("n")
  tab.point_at("Tilt lever", x + 1.0, y)
  tab.pointer_up()
  expect read(tab, "tilt") == "Level" and tab.value("Tilt lever") == "0"
  tab.press("down")
  expect read(tab, "tilt") == "Down 4%"
}

table Key | notches: Int {
  up      | 1
  w       | 1
  down    | -1
  s       | -1
}

// `flip` presses a key if it's up, and lets it go if it's down.
type Step = flip(Key) | tap(Key) | repeat(Key) | linger

// What comes between the player and the lever.
type Interruption = pave_again | redo | undo | title | pause

// Returns the key that has gone down, if one has.
fn take_step(tab: BrowserTab, edit down: Set<Key>, step: Step) -> Key? {
  match step {
    :flip(key) | :tap(key) if down.has(key) => {
      _ = down.swap_remove(key)
      tab.key_up(key.name)
    }
    :flip(key) => {
      down.add(key)
      tab.key_down(key.name)
      return key
    }
    :tap(key) => {
      tab.press(key.name)
      return key
    }
    :repeat(key) => if down.has(key) { tab.key_repeat(key.name) }
    :linger => wait(1s)
  }

  none
}

fn notch(tab: BrowserTab) -> Int { tab.value("Tilt lever").to_int() else panic("it's a number") }

test "the lever stays where the game put it, and then answers just the presses that come after" (
  before: [Step; 3],
  interruption: Interruption,
  in_menu: [Step; 2],
  after: [Step; 4],
) {
  set_time_limit(5m)

  // The open road was paved one notch down, and the remembered one two.
  tab = open_tab("/")
  tab.set_frame_rate(4)
  tab.store(:local, "road", saved_road(:creek, List.filled(110, -1)))
  tab.press("u")
  tab.store(:local, "road", saved_road(:creek, List.filled(110, -2)))

  var down = Set<Key>()
  for step in before { _ = take_step(tab, edit down, step) }
  var (key, lever) = match interruption {
    :pave_again => ("n", 0)
    :redo => ("g", -1)
    :undo => ("u", -2)
    :title => ("c", 0)
    :pause => ("p", notch(tab))
  }

  tab.press(key)
  if interruption is :title | :pause {
    for step in in_menu { _ = take_step(tab, edit down, step) }
    tab.click(if interruption == :title { "Dry Creek" } else { "Go on" })
  }

  // A second is long enough for a held key to run the lever from one stop to the other.
  var fresh = Set<Key>(), way = 0
  for step in after[..] + [Step.linger] {
    if take_step(tab, edit down, step) is some(pressed) {
      fresh.add(pressed)
      way = pressed.notches
      lever = (lever + way).clamp(-8, 8)
    }

    is_working = Key.all.any(held => down.has(held) and fresh.has(held) and held.notches == way)
    if step == :linger and is_working { lever = way * 8 }
    expect notch(tab) == lever
  }
}
