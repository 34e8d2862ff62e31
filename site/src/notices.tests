// The toasts, and Stet's own notice that something couldn't be saved.
import test_tabs { BoundingBox, BrowserTab, becomes_true, css, open_blank_tab, wait }
import ./helpers {
  creek_link, hurry_to, lower_frame_rate, position, read, ride_flat_out, window_sizes,
}

with test_tabs

const link_copied = "Link copied. Whoever opens it gets this road, and your time to beat."
const not_saved = "Your changes couldn't be saved on this device."

fn open_on_a_phone(address: Str, width: Int, height: Int) -> BrowserTab {
  tab = open_blank_tab()
  tab.add_touch_screen()
  tab.resize(width, height)
  tab.visit(address)
  lower_frame_rate(tab)
  tab
}

// A plain `tap` would find a corner of the control that isn't covered.
fn put_thumb_on(tab: BrowserTab, control: Str) {
  box = tab.bounding_box(control)
  tab.finger_down(control, box.width / 2.0, box.height / 2.0)
}

fn tap_middle(tab: BrowserTab, control: Str) {
  put_thumb_on(tab, control)
  tab.finger_up()
}

test "a thumb on Throttle starts the next ride on time, while the link is said to be copied" {
  set_time_limit(120s)
  (width, height) = each((390, 800), (740, 340))
  tab = open_on_a_phone(creek_link, width, height)
  ride_flat_out(tab)
  tab.tap("Dare a friend")
  wait(1s)
  tab.tap("Ride again")
  wait(1s)
  expect tab.is_visible(link_copied)
  put_thumb_on(tab, "Throttle")
  expect becomes_true(30s, () => tab.count(css(".receipt")) == 1)
  expect read(tab, "time") == "8.64 s"
}

test "the pads and Pause work while the page says that it couldn't save" {
  tab = open_on_a_phone("/", 390, 800)
  tab.set_storage_full(true)
  tab.tap("Dry Creek")
  hurry_to(tab, 5)
  tab.press("n")
  expect tab.is_visible(not_saved)
  tap_middle(tab, "Tilt up")
  expect read(tab, "tilt") == "Up 4%"
  tap_middle(tab, "Level")
  expect read(tab, "tilt") == "Level"
  tap_middle(tab, "Hurry")
  wait(1s)
  expect position(tab, ".plate").x > 2000
  tap_middle(tab, "Pause")
  expect tab.is_visible("Go on") and tab.is_visible(not_saved)
}

// The boxes that the notices scroll in, and the notices themselves.
const holders = ".toasts:has(.toast), #notices"
const notices = ".toast, [role=alert]"

fn is_within(inner: BoundingBox, outer: BoundingBox) -> Bool {
  outer.x <= inner.x
    and inner.x + inner.width <= outer.x + outer.width
    and outer.y <= inner.y
    and inner.y + inner.height <= outer.y + outer.height
}

fn expect_the_controls_to_be_clear(tab: BrowserTab) {
  controls = tab.bounding_boxes(css(".pad, .lever, .dashboard button"))
  for holder in tab.bounding_boxes(css(holders)) {
    expect controls.all(control => not holder.overlaps(control))
  }
}

// None is off the screen, scrolled out of sight or under another.
fn expect_each_notice_to_show(tab: BrowserTab, window: BoundingBox) {
  (boxes, outer) = (tab.bounding_boxes(css(notices)), tab.bounding_boxes(css(holders)))
  for i, box in boxes {
    expect is_within(box, window) and outer.any(holder => is_within(box, holder))
    expect boxes[..i].all(other => not other.overlaps(box))
  }

  expect not tab.overflows_horizontally(css(notices))
}

// Three is the most toasts that show at once, unless they're errors.
test "in any window, every notice shows in full, and none is over a pad, the lever or Pause" {
  set_time_limit(5m)
  (copies, is_full) = each((1, false), (0, true), (3, true))
  (next, eggs) = each(("r", "&eggs=44"), ("n", ""))
  tab = open_on_a_phone("{creek_link}{eggs}", 390, 800)
  tab.set_storage_full(is_full)
  tab.press("m")
  ride_flat_out(tab)
  for _ in 0..copies { tab.press_in("Dare a friend", "enter") }
  tab.press(next)
  expect tab.count(css(notices)) == copies + (if is_full { 1 } else { 0 })
  for (width, height) in window_sizes() + [(740, 340), (667, 331), (320, 454)] {
    tab.resize(width, height)
    expect_the_controls_to_be_clear(tab)
    window = BoundingBox { x: 0.0, y: 0.0, width: F64(width), height: F64(height) }
    expect_each_notice_to_show(tab, window)
  }
}
