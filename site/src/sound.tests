// test/sound.py listens to the page, which a page test can't.
import test_tabs { open_tab }
import ./helpers { level_creek_link, open_creek, ride_flat_out }

with test_tabs

test "the sound can be turned on, and stays on after a reload" {
  tab = open_creek()
  expect tab.attribute("Sound", "aria-pressed") == "false"
  tab.press("m")
  tab.reload()
  tab.click("Dry Creek")
  expect tab.attribute("Sound", "aria-pressed") == "true"
  tab.click("Sound")
  expect tab.attribute("Sound", "aria-pressed") == "false"
}

test "a ride with the sound on raises no error" {
  tab = open_tab(level_creek_link)
  tab.click("Sound")
  ride_flat_out(tab)
  expect tab.browser_messages().is_empty()
}
