import test_tabs { BrowserTab, css, wait }
import ./helpers { open_creek, open_hot_creek, read }

with test_tabs

fn press_with(tab: BrowserTab, modifier: Str, keys: [Str]) {
  tab.key_down(modifier)
  for key in keys { tab.press(key) }
  tab.key_up(modifier)
}

test "with Ctrl, Alt or Meta down, a key neither steers nor gives a command" {
  modifier = each("ctrl", "alt", "meta")
  tab = open_creek()
  press_with(tab, modifier, ["up", "right", "e", "c"])
  expect read(tab, "tilt") == "Level" and tab.is_visible("Start paving")
  expect tab.count(css("#eggs")) == 0

  tab.click("Pause")
  press_with(tab, modifier, ["c", "e"])
  expect tab.is_visible("Go on") and tab.count(css("#eggs")) == 0
}

// test/layouts.py tries other layouts on the page itself.
test "in WASD's places, every letter steers but the eight that are commands" {
  for (code, direction) in [
    ("KeyA", Direction.left),
    ("KeyD", Direction.right),
    ("KeyS", Direction.down),
    ("KeyW", Direction.up),
  ] {
    for letter in "abcdefghijklmnopqrstuvwxyzABCDEFGHIJKLMNOPQRSTUVWXYZ,éц".chars {
      expected = if "rgncuepmRGNCUEPM".chars.has(letter) { none } else { some(direction) }
      expect direction_of(KeyEvent { key: "{letter}", code }) == expected
    }
  }
}

test "Escape pauses with any other key down but Shift" {
  keys = each("escape", "ctrl+escape", "alt+escape", "meta+escape", "shift+escape")
  tab = open_creek()
  tab.press(keys)
  expect tab.is_visible("Go on") == (keys != "shift+escape")
}

test "holding E switches only once" {
  tab = open_creek()
  if each(false, true) { tab.press("p") }
  tab.key_down("e")
  tab.key_repeat("e")
  expect read(tab, "eggs") == "48"
}

test "holding Escape leaves the game paused" {
  tab = open_creek()
  tab.press("right")
  tab.key_down("escape")
  tab.key_repeat("escape")
  expect tab.is_visible("Go on")
}

// What shows once a command's key has been down for 1.2 seconds of a ride's countdown.
fn screen_after(key: Str, is_paused: Bool, does_repeat: Bool) -> Text {
  tab = open_hot_creek()
  tab.click("Ride it")
  if is_paused { tab.click("Pause") }
  tab.key_down(key)
  for _ in 0..3 {
    if does_repeat { tab.key_repeat(key) }
    wait(400ms)
  }

  screen = tab.screen()
  tab.close()
  screen
}

test "the keyboard's repeats add nothing to a command" {
  key = each("p", "escape", "r", "n", "c")
  is_paused = each(false, true)
  expect screen_after(key, is_paused, true) == screen_after(key, is_paused, false)
}
