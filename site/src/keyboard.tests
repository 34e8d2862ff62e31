import test_tabs { BrowserTab, css }
import ./helpers { open_creek, read }

with test_tabs

fn press_with(tab: BrowserTab, modifier: Str, keys: [Str]) {
  tab.key_down(modifier)
  for key in keys { tab.press(key) }
  tab.key_up(modifier)
}

test "with Ctrl, Alt or Meta down, a key neither steers nor gives a command" {
  modifier = each("ctrl", "alt", "meta")
  tab = open_creek()
  press_with(tab, modifier, ["up", "right", "e", "c"])
  expect read(tab, "tilt") == "Level" and tab.is_visible("Start paving")
  expect tab.count(css("#eggs")) == 0

  tab.click("Pause")
  press_with(tab, modifier, ["c", "e"])
  expect tab.is_visible("Go on") and tab.count(css("#eggs")) == 0
}
