import test_tabs { BrowserTab, becomes_true, css, open_tab, wait }
import ./helpers {
  creek_link, hold, hurry_to_the_end, level_creek_link, lower_frame_rate, open_creek,
  open_hot_creek, position, read, ride_flat_out,
}

with test_tabs

// The pads are drawn in this order.
const pads = [Direction.left, Direction.right, Direction.down, Direction.up]

fn lit_pads(tab: BrowserTab) -> List<Direction> {
  labels = tab.texts(css(".pad"))
  tab.texts(css(".pad.held")).map(label => pads[labels.find(label) else panic("it isn't a pad")])
}

// The keys that can lead from one screen to another.
type Command = p | escape | r | g | n | c | e | enter
type Step = flip(Direction) | give(Command)

// `flip` presses a direction's key if it's up, and lets it go if it's down.
test "the game holds just the keys that are down, whichever screens they moved on" (
  is_riding: Bool,
  steps: [Step; 8],
) {
  set_time_limit(5m)
  tab = if is_riding { open_hot_creek() } else { open_creek() }
  var down = Set<Direction>()
  for step in steps {
    match step {
      :give(command) => tab.press(command.name)
      :flip(direction) if down.has(direction) => {
        _ = down.swap_remove(direction)
        tab.key_up(direction.name)
      }
      :flip(direction) => {
        down.add(direction)
        tab.key_down(direction.name)
      }
    }

    if tab.count(css(".pad")) > 0 { expect lit_pads(tab) == pads.filter(pad => down.has(pad)) }
  }
}

test "keys that move while the result is up are held or let go in the next ride" {
  tab = open_tab(level_creek_link)
  tab.key_down("left")
  ride_flat_out(tab)
  tab.key_up("left")
  tab.key_down("up")
  tab.key_down("right")
  tab.press("r")
  expect lit_pads(tab) == [:right, :up]
}

test "no pad stays held once the pointer is up, whatever was asked for meanwhile" {
  command = each(Command.all)
  tab = open_hot_creek()
  tab.hover("Throttle")
  tab.pointer_down()
  expect lit_pads(tab) == [:up]
  tab.press(command.name)
  tab.pointer_up()
  if command == :c { tab.click("Dry Creek") }
  expect tab.count(css(".pad")) == 4 and lit_pads(tab).is_empty()
}

test "leaning both ways at once is no lean at all" {
  tab = open_tab(creek_link.replace("-9000-", "-8000-"))
  for key in ["left", "right"] { tab.key_down(key) }
  ride_flat_out(tab)
  expect read(tab, "time") == "8.64 s" and tab.texts(css(".total dd")) == ["2,267"]
  expect read(tab, "standing") == "Your friend was 0.64 s faster."
}

test "a direction stays held until both of its keys are let go" {
  tab = open_creek()
  tab.key_down("right")
  hold(tab, "d", 100ms)
  expect read(tab, "tilt") == "Level" and tab.texts(css(".held")) == ["Hurry"]
  tab.key_up("right")
  expect tab.count(css(".held")) == 0
}

test "a throttle that's taken up during a pause works as the ride goes on" {
  tab = open_hot_creek()
  lower_frame_rate(tab)
  tab.click("Ride it")
  wait(3s)
  tab.press("p")

  // A keyboard repeats only the last key to go down, so P ends Up's repeats.
  tab.key_down("up")
  tab.press("p")
  wait(2s)
  expect position(tab, ".bike").x < 112_000
}

test "a throttle that's held right through a crash and a retry still works" {
  tab = open_creek()
  hurry_to_the_end(tab)
  tab.key_down("up")
  expect becomes_true(20s, () => tab.count(css("dialog")) == 1)
  tab.press("r")
  wait(4s)
  expect position(tab, ".bike").x < 112_000
}
