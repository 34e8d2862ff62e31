import test_tabs { css }
import ./helpers { lower_frame_rate, open_creek }

with test_tabs

test "nothing that a person presses makes the page fail" {
  set_time_limit(120s)
  tab = open_creek()
  lower_frame_rate(tab)
  tab.run_random_steps(60)
  expect tab.count(css(".scene")) == 1
}
