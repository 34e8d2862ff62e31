import test_tabs { css, open_tab, wait }
import ./helpers {
  creek_link, dare_a_friend, drawn_asphalt, level_creek_link, lower_frame_rate, open_creek,
  open_hot_creek, pave_with_a_ramp, read, ride_flat_out,
}

with test_tabs

test "a friend who opens the link rides the same road, and sets no record by it" {
  tab = open_creek()
  pave_with_a_ramp(tab)
  ride_flat_out(tab)

  friend = open_tab(dare_a_friend(tab), browser: "friend")
  lower_frame_rate(friend)
  wait(1s)
  expect drawn_asphalt(friend) == drawn_asphalt(tab)
  expect friend.is_visible("A friend paved this road, and rode it home in {read(tab, "time")}.")
  friend.click("Ride it")
  ride_flat_out(friend)
  expect read(friend, "standing") == "A dead heat with your friend."
  friend.click("All courses")
  expect friend.count(css(".course")) == 5 and friend.count(css(".medal")) == 0
}

test "a friend's road can be patched, or the course can be paved afresh" {
  tab = open_tab(level_creek_link)
  ride_flat_out(tab)
  expect tab.is_visible("Redo this gap")
  tab.click("Pave your own")
  expect drawn_asphalt(tab).is_empty() and tab.count(css(".dare")) == 0
}

test "a link's road is laid from its own course's load" {
  tab = open_tab("/?road=mesa-9000-{"i".repeat(361)}")
  left = (130_000 - drawn_asphalt(tab).sum(column => column.depth)) / 200
  expect 0 < left < 650 and read(tab, "hopper") == "{left / 10}.{left % 10} tons"
  expect read(tab, "laid") == "{(650 - left) / 10}.{(650 - left) % 10} laid of 65.0"
}

test "a link that was cut short leads to the title, with a word of why" {
  tab = open_tab("/?road=creek-9000-iiii")
  expect tab.is_visible("That link’s road is damaged, so here are the courses instead.")
  expect tab.count(css(".course")) == 5
}

test "the creek link is ridden flat out in 8.64 s, for 2,267 points" {
  tab = open_hot_creek()
  ride_flat_out(tab)
  expect read(tab, "time") == "8.64 s" and tab.texts(css(".total dd")) == ["2,267"]
}

test "a reload offers a link's road again, even after it's been ridden" {
  tab = open_hot_creek()
  ride_flat_out(tab)
  tab.click("Ride again")
  expect tab.address() == creek_link
  tab.reload()
  expect tab.is_visible("Ride it") and tab.count(css(".dare")) == 1
}

test "however the player leaves a link's road, it leaves the address" {
  way_out = each("Pave your own", "All courses", "Next: Pothole Flats")
  tab = open_hot_creek()
  ride_flat_out(tab)
  tab.click(way_out)
  expect tab.address() == "/"
  tab.reload()
  expect tab.count(css(".course")) == 5
}

test "a damaged link leaves the address at once" {
  tab = open_tab(each("/?road=creek-9000-iiii", "/?road=", "/?road=creek|9000%"))
  expect tab.address() == "/" and tab.count(css(".course")) == 5
  tab.reload()
  expect not tab.is_visible("That link’s road is damaged, so here are the courses instead.")
}

test "the rest of the address stays, and Back doesn't lead to the road" {
  tab = open_tab("/?from=start")
  tab.visit("{creek_link}&from=chat#top")
  tab.press("n")
  expect tab.address() == "/?from=chat#top"
  tab.back()
  expect tab.address() == "/?from=start"
}

// test/clipboard.py has the browser refuse to copy it.
test "a copied link has the road and the new time, and nothing else from the address" {
  tab = open_tab("{creek_link.replace("?", "?from=chat&")}#top")
  ride_flat_out(tab)
  expect dare_a_friend(tab) == creek_link.replace("-9000-", "-8640-")
}
