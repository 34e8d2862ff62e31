// Everything fits the window, at any size.
import test_tabs { BrowserTab, css, open_tab, wait }
import ./helpers {
  creek_link, foremans_road, hurry_to, hurry_to_the_end, open_creek, open_hot_creek,
  open_with_a_road, ride_flat_out, window_sizes,
}

with test_tabs

test "the controls fit any window, and leave the plate or the bike in view" {
  set_time_limit(120s)
  (is_riding, has_eggs) = each((false, false), (true, false), (false, true))
  tab = if is_riding { open_hot_creek() } else { open_creek() }
  if has_eggs { tab.press("e") }
  for (width, height) in window_sizes() {
    tab.resize(width, height)
    wait(100ms)
    subject = tab.bounding_box(css(if is_riding { ".rear-wheel .hub" } else { ".plate" }))
    for box in tab.bounding_boxes(css(".pad, .lever, .dashboard, .coach")) {
      expect box.x >= 0.0 and box.x + box.width <= F64(width) and box.y + box.height <= F64(height)
      expect not box.overlaps(subject)
    }

    expect not tab.overflows_horizontally(css(".dashboard"))
  }
}

fn expect_the_menu_to_fit(tab: BrowserTab) {
  for (width, height) in window_sizes() {
    tab.resize(width, height)
    menu = tab.bounding_box(css("dialog"))
    expect menu.x >= 0.0 and menu.x + menu.width <= F64(width)
    expect menu.y >= 0.0 and menu.y + menu.height <= F64(height)
    expect not tab.overflows_horizontally(css("dialog, dialog button"))
  }
}

test "a race's result isn't cut off in any window" {
  set_time_limit(120s)
  tab = open_hot_creek()
  ride_flat_out(tab)
  expect_the_menu_to_fit(tab)
}

test "an egg run's result, with every button that it can have, isn't cut off in any window" {
  set_time_limit(120s)
  tab = open_with_a_road(:creek)
  tab.press("e")
  tab.press("u")
  tab.store(:local, "road", foremans_road(:leap))
  ride_flat_out(tab)
  expect tab.count(css("dialog button")) == 8
  expect_the_menu_to_fit(tab)
}

test "neither the pause menu nor a crash's is cut off in any window" {
  set_time_limit(120s)
  has_crashed = each(false, true)
  tab = open_creek()
  hurry_to_the_end(tab)
  if has_crashed { ride_flat_out(tab) } else { tab.press("p") }
  expect_the_menu_to_fit(tab)
}

test "the offer of a road is in reach in any window, and the longest labels fit the pause menu" {
  set_time_limit(180s)
  tab = open_tab("/")
  tab.click("Midnight Leap")
  hurry_to(tab, 102)
  tab.press("g")
  tab.press("p")
  expect tab.is_visible("Redo the gap before")
  expect_the_menu_to_fit(tab)

  tab.press("c")
  expect_the_offer_to_fit(tab)
  tab.click("Dry Creek")
  expect_the_offer_to_fit(tab)
  tab.press("p")
  expect_the_menu_to_fit(tab)
}

test "a dare's buttons are in reach in any window, before a redo and after it" {
  set_time_limit(120s)
  tab = open_with_a_road(:leap)
  tab.visit("{creek_link}&eggs=44")
  expect_buttons_to_fit(tab, ["Redo this gap"])
  tab.press("g")
  expect_buttons_to_fit(tab, ["Bring back my road on Midnight Leap"])
}

fn expect_the_offer_to_fit(tab: BrowserTab) {
  expect_buttons_to_fit(tab, ["Bring back my road on Midnight Leap", "Switch to egg run"])
}

fn expect_buttons_to_fit(tab: BrowserTab, labels: [Str]) {
  for (width, height) in window_sizes() {
    tab.resize(width, height)
    others = tab.bounding_boxes(css(".course, .primary, .pad, .lever, .dashboard, .coach"))
    for label in labels {
      offer = tab.bounding_box(label)
      expect offer.x >= 0.0 and offer.x + offer.width <= F64(width)
      for box in others {
        expect not box.overlaps(offer) and box.y + box.height <= F64(height)
      }
    }
  }
}
