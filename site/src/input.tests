import test_tabs { BrowserTab, css, open_tab, wait }
import ./helpers { creek_link, level_creek_link, open_creek, open_hot_creek, read, ride_flat_out }

with test_tabs

// The pads are drawn in this order.
const pads = [Direction.left, Direction.right, Direction.down, Direction.up]

fn lit_pads(tab: BrowserTab) -> List<Direction> {
  labels = tab.texts(css(".pad"))
  tab.texts(css(".pad.held")).map(label => pads[labels.find(label) else panic("it isn't a pad")])
}

// The keys that can lead from one screen to another.
type Command = p | escape | r | g | n | c | e | enter
type Step = flip(Direction) | give(Command)

// `flip` presses a direction's key if it's up, and lets it go if it's down.
test "the game holds just the keys that are down, whichever screens they moved on" (
  is_riding: Bool,
  steps: [Step; 8],
) {
  set_time_limit(5m)
  tab = if is_riding { open_hot_creek() } else { open_creek() }
  var down = Set<Direction>()
  for step in steps {
    match step {
      :give(command) => tab.press(command.name)
      :flip(direction) if down.has(direction) => {
        _ = down.swap_remove(direction)
        tab.key_up(direction.name)
      }
      :flip(direction) => {
        down.add(direction)
        tab.key_down(direction.name)
      }
    }

    if tab.count(css(".pad")) > 0 { expect lit_pads(tab) == pads.filter(pad => down.has(pad)) }
  }
}

test "keys that move while the result is up are held or let go in the next ride" {
  tab = open_tab(level_creek_link)
  tab.key_down("left")
  ride_flat_out(tab)
  tab.key_up("left")
  tab.key_down("up")
  tab.key_down("right")
  tab.press("r")
  expect lit_pads(tab) == [:right, :up]
}

test "no pad stays held once the pointer is up, whatever was asked for meanwhile" {
  command = each(Command.all)
  tab = open_hot_creek()
  tab.hover("Throttle")
  tab.pointer_down()
  expect lit_pads(tab) == [:up]
  tab.press(command.name)
  tab.pointer_up()
  if command == :c { tab.click("Dry Creek") }
  expect tab.count(css(".pad")) == 4 and lit_pads(tab).is_empty()
}

// What shows once a command's key has been down for 1.2 seconds of a ride's countdown.
fn screen_after(command: Command, is_paused: Bool, does_repeat: Bool) -> Text {
  tab = open_hot_creek()
  tab.click("Ride it")
  if is_paused { tab.click("Pause") }
  tab.key_down(command.name)
  for _ in 0..3 {
    if does_repeat { tab.key_repeat(command.name) }
    wait(400ms)
  }

  screen = tab.screen()
  tab.close()
  screen
}

test "the keyboard's repeats add nothing to a command" {
  command = each(Command.p, Command.escape, Command.r, Command.n, Command.c)
  is_paused = each(false, true)
  expect screen_after(command, is_paused, true) == screen_after(command, is_paused, false)
}

test "leaning both ways at once is no lean at all" {
  tab = open_tab(creek_link.replace("-9000-", "-8000-"))
  for key in ["left", "right"] { tab.key_down(key) }
  ride_flat_out(tab)
  expect read(tab, "time") == "8.64 s" and tab.texts(css(".total dd")) == ["2,267"]
  expect read(tab, "standing") == "Your friend was 0.64 s faster."
}
