// Hiding, reloading, closing and dropping the page.
import test_tabs { css, open_tab, wait }
import ./helpers { dropped_and_reloaded, hurry_to, offers, open_creek, paving }

with test_tabs

// test/focus.py has the window lose the focus without being hidden.
test "hiding the tab before the paver has set off doesn't pause the game" {
  tab = open_creek()
  tab.hide()
  tab.show()
  expect tab.count(css("dialog")) == 0 and tab.is_visible("Start paving")
}

test "leaving the tab pauses the game" {
  tab = open_creek()
  tab.key_down("right")
  wait(500ms)
  tab.hide()
  tab.show()
  expect tab.is_visible("Go on") and tab.count(css(".held")) == 0
}

test "a road outlasts a reload, or the closing of its page" {
  does_close = each(false, true)
  var tab = open_creek()
  hurry_to(tab, 40)
  tab.press("p")
  before = paving(tab)
  if does_close {
    tab.close()
    tab = open_tab("/")
  } else {
    tab.reload()
  }

  expect offers(tab) == ["Bring back my road on Dry Creek"]
  tab.press("u")
  expect paving(tab) == before
}

test "neither an unpaved road nor the title's replaces the remembered one at a reload" {
  tab = open_creek()
  hurry_to(tab, 50)
  before = paving(tab)
  tab.press("g")
  tab.reload()
  wait(1s)
  tab.reload()
  tab.click("Mesa Steps")
  tab.reload()
  tab.press("u")
  expect paving(tab) == before
}

test "a road isn't thrown away while it's open, even in a hidden tab" {
  first = open_creek()
  hurry_to(first, 20)
  lost = paving(first)
  first.press("n")
  hurry_to(first, 10)
  first.hide()
  open = paving(first)

  second = open_tab("/")
  second.press("u")
  expect paving(second) == lost
  first.close()
  second.press("u")
  expect paving(second) == open
}

test "a road outlasts a hidden page that the browser drops and reloads" {
  tab = open_creek()
  hurry_to(tab, 20)
  tab.hide()
  before = paving(tab)
  reloaded = dropped_and_reloaded(tab)
  reloaded.press("u")
  expect paving(reloaded) == before
}

test "a road that was brought back outlasts a dropped page, though another tab threw one away" {
  first = open_tab("/")
  first.click("Mesa Steps")
  hurry_to(first, 20)
  before = paving(first)
  first.press("c")
  first.press("u")
  first.hide()

  second = open_creek()
  hurry_to(second, 5)
  second.press("c")

  reloaded = dropped_and_reloaded(first)
  expect offers(reloaded) == ["Bring back my road on Mesa Steps"]
  reloaded.press("u")
  expect paving(reloaded) == before
}

test "a tab that was once hidden doesn't bring up its old road at a later load" {
  tab = open_creek()
  hurry_to(tab, 20)
  tab.hide()
  tab.show()
  expect tab.stored(:session, "hidden-road") == "null"
  tab.press("n")
  hurry_to(tab, 10)
  before = paving(tab)
  tab.press("n")
  tab.reload()
  tab.press("u")
  expect paving(tab) == before
}
