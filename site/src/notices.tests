// The toasts, and Stet's own notice that something couldn't be saved.
import test_tabs { BrowserTab, becomes_true, css, open_blank_tab, wait }
import ./helpers { creek_link, hurry_to, position, read, ride_flat_out }

with test_tabs

const link_copied = "Link copied. Whoever opens it gets this road, and your time to beat."
const not_saved = "Your changes couldn't be saved on this device."

fn open_on_a_phone(address: Str, width: Int, height: Int) -> BrowserTab {
  tab = open_blank_tab()
  tab.add_touch_screen()
  tab.resize(width, height)
  tab.visit(address)
  tab.set_frame_rate(10)
  tab
}

// A plain `tap` would find a corner of the control that isn't covered.
fn put_thumb_on(tab: BrowserTab, control: Str) {
  box = tab.bounding_box(control)
  tab.finger_down(control, box.width / 2.0, box.height / 2.0)
}

fn tap_middle(tab: BrowserTab, control: Str) {
  put_thumb_on(tab, control)
  tab.finger_up()
}

test "a thumb on Throttle starts the next ride on time, while the link is said to be copied" {
  set_time_limit(120s)
  (width, height) = each((390, 800), (740, 340))
  tab = open_on_a_phone(creek_link, width, height)
  ride_flat_out(tab)
  tab.tap("Dare a friend")
  wait(1s)
  tab.tap("Ride again")
  wait(1s)
  expect tab.is_visible(link_copied)
  put_thumb_on(tab, "Throttle")
  expect becomes_true(30s, () => tab.count(css(".receipt")) == 1)
  expect read(tab, "time") == "8.64 s"
}

test "the pads and Pause work while the page says that it couldn't save" {
  tab = open_on_a_phone("/", 390, 800)
  tab.set_storage_full(true)
  tab.tap("Dry Creek")
  hurry_to(tab, 5)
  tab.press("n")
  expect tab.is_visible(not_saved)
  tap_middle(tab, "Tilt up")
  expect read(tab, "tilt") == "Up 4%"
  tap_middle(tab, "Level")
  expect read(tab, "tilt") == "Level"
  tap_middle(tab, "Hurry")
  wait(1s)
  expect position(tab, ".plate").x > 2000
  tap_middle(tab, "Pause")
  expect tab.is_visible("Go on") and tab.is_visible(not_saved)
}
