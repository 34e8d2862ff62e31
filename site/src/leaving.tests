import test_tabs { css }
import ./helpers { open_creek }

with test_tabs

// test/focus.py has the window lose the focus without being hidden.
test "hiding the tab before the paver has set off doesn't pause the game" {
  tab = open_creek()
  tab.hide()
  tab.show()
  expect tab.count(css("dialog")) == 0 and tab.is_visible("Start paving")
}
