import test_tabs { becomes_true, css, open_tab }
import ../helpers {
  attribute, creek_link, drawn_asphalt, hold, hurry_to_the_end, level_creek_link, lower_frame_rate,
  number, open_creek, pave_with_a_ramp, position, read, ride_flat_out, ride_time,
}

with test_tabs

expect against_friend(8000, 8255) == "You beat your friend by 0.25 s."
expect against_friend(9500, 8255) == "Your friend was 1.25 s faster."
expect against_friends_score(4432, 4431) == "You beat your friend’s 4,431 by 1 point."
expect against_friends_score(3200, 4431) == "Your friend’s 4,431 beat you by 1,231 points."

test "a road with a ramp gets the bike home, and the score is its time and its hopper" {
  tab = open_creek()
  pave_with_a_ramp(tab)
  tenths = (90_000 - drawn_asphalt(tab).sum(column => column.depth)) / 200
  ride_flat_out(tab)

  time = read(tab, "time").cut(' ').0
  time_points = 3000 - (number(time) * 100.0).round().to_int_clamped()
  expect tab.texts(css(".receipt dt")) == [
    "Rode home in {time} s 100 points a second under 30",
    "Kept {tenths / 10}.{tenths % 10} tons 10 points a ton",
    "Score",
  ]
  expect tab.texts(css(".receipt dd"))
    == [time_points, tenths, time_points + tenths].map(points => points.with_commas())
  expect 2200 <= time_points + tenths < 2400
  expect tab.texts(css("dialog .medal")) == ["Silver"]
    and read(tab, "standing") == "That’s your best yet. Gold is at 2,400."
}

test "a level road ends in a crash, and can be ridden again just as it was" {
  tab = open_creek()
  hurry_to_the_end(tab)
  tab.press("r")
  (laid, heat) = (drawn_asphalt(tab), attribute(tab, "#heat > :nth-child(20)", "style"))
  ride_flat_out(tab)
  expect tab.is_visible("Hit too hard") and tab.count(css(".receipt")) == 0
  expect attribute(tab, "#heat > :nth-child(20)", "style") != heat

  tab.press("r")
  expect tab.count(css("dialog")) == 0 and read(tab, "time") == "0.00 s"
  expect (position(tab, ".bike").x - 118_000).abs() < 50
  expect drawn_asphalt(tab) == laid and attribute(tab, "#heat > :nth-child(20)", "style") == heat
}

test "a crash after the asphalt ran out says so" {
  (notch, has_run_out) = each(("2", true), ("0", false))
  tab = open_creek()
  tab.type("Tilt lever", notch)
  hurry_to_the_end(tab)
  ride_flat_out(tab)
  expect tab.has_text(css("dialog"), "The hopper ran dry") == has_run_out
}

const flip_advice = "Holding a lean flips the bike, on the road or in the air. "
  + "Over a jump, lean for just a moment, so that both wheels meet the road together."

test "a wheelie that's held too long is blamed on holding the lean" {
  (link, time) = each((level_creek_link, "3.00 s"), (creek_link, "5.62 s"))
  tab = open_tab(link)
  tab.key_down("right")
  ride_flat_out(tab)
  expect read(tab, "time") == time
  expect tab.texts(css("dialog h2, dialog p")) == ["Landed on your head", flip_advice]
}

// The thick road runs the hopper dry. The last two leans are held over the jump.
test "any flip is blamed on holding a lean, and then on the hopper if that ran dry" {
  set_time_limit(120s)
  thick = "/?road=creek-9000-{"k".repeat(241)}"
  (link, lean_at, keys) = each(
    (level_creek_link, 5s, "down left"),
    (thick, 5s, "down left"),
    (creek_link, 6s, "up left"),
    (creek_link, 6s, "up right"),
  )
  tab = open_tab(link)
  lower_frame_rate(tab)
  hold(tab, "up", lean_at)
  for key in keys.words() { tab.key_down(key) }
  expect becomes_true(20s, () => tab.count(css("dialog")) == 1)
  hopper = if link == thick { " The hopper ran dry, so pave thinner." } else { "" }
  expect tab.texts(css("dialog h2, dialog p")) == ["Landed on your head", flip_advice + hopper]
}

test "a fall and a hard landing each have their own headline and advice" {
  (is_leaning, time, headline, advice) = each(
    (
      true,
      "6.67 s",
      "Into the ravine",
      "You need more speed, or a ramp on the far side of the gap.",
    ),
    (
      false,
      "5.35 s",
      "Hit too hard",
      "If you came up short, build a taller ramp, and keep the landing side low.",
    ),
  )
  tab = open_tab("/?road=mesa-9000-{"i".repeat(361)}")
  if is_leaning { tab.key_down("left") }
  ride_flat_out(tab)
  expect read(tab, "time") == time and tab.texts(css("dialog h2, dialog p")) == [headline, advice]
}

test "a ride that takes over 30 seconds scores only its hopper, and still wins bronze" {
  tab = open_tab(creek_link)
  lower_frame_rate(tab)
  tab.click("Ride it")
  expect becomes_true(35s, () => ride_time(tab) > 30_000)
  ride_flat_out(tab)
  expect tab.texts(css(".receipt dd")) == ["0", "131", "131"]
  expect tab.texts(css("dialog .medal")) == ["Bronze"]
}

test "Escape doesn't leave the player without a result to choose from" {
  tab = open_tab(level_creek_link)
  ride_flat_out(tab)
  for _ in 0..3 { tab.press("escape") }
  tab.click("Ride again")
  expect tab.count(css("dialog")) == 0
}
