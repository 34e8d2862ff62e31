// README.md's first road and its example, played as they're written.
import test_tabs { BrowserTab, becomes_true, css, open_tab, wait }
import ./helpers { creek_link, hurry_to_the_end, lower_frame_rate, open_creek, read, ride_flat_out }

with test_tabs

const readme: [u8] = embed "../../README.md"

fn wait_for_advice(tab: BrowserTab, words: Str, reaction_time: Duration) {
  expect becomes_true(20s, () => tab.has_text(css(".coach"), words))
  wait(reaction_time)
}

test "a newcomer who follows README.md gets home on Dry Creek" {
  set_time_limit(120s)
  reaction_time = each(0ms, 300ms, 600ms)
  tab = open_creek()
  lower_frame_rate(tab)
  tab.click("Start paving")
  wait_for_advice(tab, "tilt all the way up", reaction_time)
  tab.key_down("up")
  wait_for_advice(tab, "tilt down", reaction_time)
  tab.key_up("up")
  tab.key_down("down")
  wait_for_advice(tab, "Level off", reaction_time)
  tab.key_up("down")
  tab.press("left")
  if each(false, true) {
    hurry_to_the_end(tab)
  } else {
    expect becomes_true(20s, () => tab.count(css(".bike")) == 1)
  }

  ride_flat_out(tab)
  expect tab.count(css(".receipt")) == 1
}

test "README.md's example link gives the time and the score that it says" {
  expect readme.contains("http://127.0.0.1:8080{creek_link}\n")
  tab = open_tab(creek_link)
  ride_flat_out(tab)
  expect read(tab, "time") == "8.64 s"
    and tab.texts(css(".receipt dd")) == ["2,136", "131", "2,267"]
  expect read(tab, "standing") == "You beat your friend by 0.36 s."
}
