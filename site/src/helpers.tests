// What the page's tests share: ways to play, and ways to read the picture back.
import test_tabs { BrowserTab, TabStorageArea, becomes_true, css, open_blank_tab, open_tab, wait }
import ./rules/course { Course }
import ./rules/foreman

// A test has to run every frame that it waits through, so fewer make it quicker. Ten a second is
// the fewest at which the game keeps up with the clock. A reload or a visit puts the rate back.
pub fn lower_frame_rate(tab: BrowserTab) { tab.set_frame_rate(10) }

// Dry Creek, with the paver waiting at home.
pub fn open_creek() -> BrowserTab {
  tab = open_tab("/")
  tab.click("Dry Creek")
  tab
}

// Dry Creek, paved in a hurry and level but for a hump at the gap, with the bike on the line.
pub const creek_link =
  "/?road=creek-9000-{"I".repeat(122)}{"Q".repeat(11)}{"D".repeat(16)}{"I".repeat(92)}"

// Dry Creek, paved level all the way, so that the bike can't clear the gap.
pub const level_creek_link = "/?road=creek-9000-{"i".repeat(241)}"

pub fn open_hot_creek() -> BrowserTab { open_tab(creek_link) }

// A road that was paved with these tilts and no hurry, as the browser would have saved it. It's
// spelled out, so that a change to the saved form can't go unseen.
pub fn saved_road(course: Course, tilts: [Int]) -> Text {
  moves = tilts.map(tilt => { "\{\"tilt\":{tilt},\"is_hurrying\":false}" })
  "\{\"course\":\"{course.name}\",\"moves\":[{moves.join(",")}],\"to_go\":0}"
}

pub fn foremans_tilts(course: Course) -> List<Int> {
  foreman.moves(course.bare_road(), course.gaps()).map(move => Int(move.tilt))
}

pub fn foremans_road(course: Course) -> Text { saved_road(course, foremans_tilts(course)) }

// The title, in a browser that remembers that road.
pub fn open_with_a_road(course: Course) -> BrowserTab {
  tab = open_tab("/")
  lower_frame_rate(tab)
  tab.store(:local, "road", foremans_road(course))
  tab
}

pub fn hold(tab: BrowserTab, key: Str, time: Duration) {
  tab.key_down(key)
  wait(time)
  tab.key_up(key)
}

pub fn read(tab: BrowserTab, id: Str) -> Text { tab.texts(css("#{id}")).join("") }

pub fn number(text: Str) -> F64 { text.to_float() else panic("{text} isn't a number") }

// What the title's cards show, course by course.
pub fn shown_bests(tab: BrowserTab) -> List<Text> { tab.texts(css(".standing b")) }

pub fn shown_best(tab: BrowserTab, course: Course) -> Text { shown_bests(tab)[Int(course)] }

pub const no_bests = List<Text>.filled(5, "Play →")

// What the ride's clock shows, in ms.
pub fn ride_time(tab: BrowserTab) -> Int {
  (number(read(tab, "time").cut(' ').0) * 1000.0).round().to_int_clamped()
}

// A point of the picture, in mils, with y pointing up.
pub data Spot { x: Int, y: Int }

pub fn spot(text: Str) -> Spot {
  (x, y) = text.cut(',')
  Spot { x: mils(x), y: -mils(y else "") }
}

fn mils(text: Str) -> Int { (number(text) * 10.0).round().to_int_clamped() }

pub fn attribute(tab: BrowserTab, selector: Str, name: Str) -> Text {
  tab.attribute(css(selector), name) else panic("{selector} has no {name}")
}

// Where the element's transform puts it.
pub fn position(tab: BrowserTab, selector: Str) -> Spot {
  transform = attribute(tab, selector, "transform")
  spot(transform.cut(')').0.strip_prefix("translate(") else "")
}

pub data Column { x: Int, top: Int, depth: Int }

pub fn corners(tab: BrowserTab, selector: Str) -> List<Spot> {
  attribute(tab, selector, "points").split(' ').list().map(text => spot(text))
}

// The asphalt that's drawn, station by station.
pub fn drawn_asphalt(tab: BrowserTab) -> List<Column> {
  var columns = List<Column>()
  for piece in 1..=tab.count(css(".world .asphalt")) {
    outline = corners(tab, ".world .mat > :nth-child({piece})")
    for i, top in outline[..outline.size / 2] {
      columns.push(Column { x: top.x, top: top.y, depth: top.y - outline[outline.size - 1 - i].y })
    }
  }

  columns
}

// Where a path in the picture begins.
pub fn path_start(tab: BrowserTab, selector: Str) -> Spot {
  spot(attribute(tab, selector, "d")[1..].cut(' ').0)
}

// How far from home the map's marker is, in mils.
pub fn map_marker(tab: BrowserTab) -> Int { path_start(tab, ".here").x }

// While the paver works, the map marks the last station that was laid.
pub fn drawn_stations(tab: BrowserTab) -> Int {
  x = map_marker(tab)
  if x == 0 { 0 } else { x / 500 + 1 }
}

// All that the page shows of a road that's being paved.
pub data Paving {
  course: List<Text>,
  asphalt: List<Column>,
  heat: List<Text>,
  hopper: Text,
  plate: Spot,
}

pub fn paving(tab: BrowserTab) -> Paving {
  Paving {
    course: tab.texts(css("h1")),
    asphalt: drawn_asphalt(tab),
    heat: [":first-child", ":last-child"].map(stop => attribute(tab, "#heat > {stop}", "style")),
    hopper: read(tab, "hopper"),
    plate: position(tab, ".plate"),
  }
}

// The labels of the buttons that bring a road back, among those inside `place`.
pub fn offers(tab: BrowserTab, place: Str = "main") -> List<Text> {
  button = "{place} [aria-label^='Bring back']"
  if tab.count(css(button)) == 0 { [] } else { [attribute(tab, button, "aria-label")] }
}

// Hurries on until the plate is at least this many yards from home.
pub fn hurry_to(tab: BrowserTab, yards: Int) {
  lower_frame_rate(tab)
  tab.key_down("right")
  expect becomes_true(20s, () => position(tab, ".plate").x >= yards * 1000)
  tab.key_up("right")
}

// Paves the rest of Dry Creek in a hurry, and returns as the countdown begins.
pub fn hurry_to_the_end(tab: BrowserTab) {
  lower_frame_rate(tab)
  tab.key_down("right")
  expect becomes_true(20s, () => tab.count(css(".bike")) == 1)
  tab.key_up("right")
}

// Paves Dry Creek as the foreman advises: up at the blue line, down over the gap, and then level.
pub fn pave_with_a_ramp(tab: BrowserTab) {
  lower_frame_rate(tab)
  for (x, notch) in [(60_000, 8), (65_000, -5), (72_000, 0)] {
    tab.key_down("right")
    expect becomes_true(10s, () => position(tab, ".plate").x >= x - 3000)
    tab.key_up("right")
    expect becomes_true(10s, () => position(tab, ".plate").x >= x)
    tab.type("Tilt lever", "{notch}")
  }

  hurry_to_the_end(tab)
}

// Paves on to the end, with the lever at each station as `tilts` have it. No frame is long enough
// to lay two stations, which take 45 ms each in a hurry and otherwise 110.
pub fn pave_to_plan(tab: BrowserTab, tilts: [Int], is_hurrying: Bool = false) {
  frame = if is_hurrying { 40 } else { 100 }
  tab.set_frame_rate(1000 / frame)
  if is_hurrying { tab.key_down("right") } else { tab.click("Start paving") }
  while tab.count(css(".bike")) == 0 {
    if tilts.get(drawn_stations(tab)) is some(tilt) and tab.value("Tilt lever") != "{tilt}" {
      tab.type("Tilt lever", "{tilt}")
    }

    wait(Duration.from_ms(frame))
  }

  if is_hurrying { tab.key_up("right") }
}

// Holds the throttle until the result is up.
pub fn ride_flat_out(tab: BrowserTab) {
  lower_frame_rate(tab)
  tab.key_down("up")
  expect becomes_true(30s, () => tab.count(css("dialog")) == 1)
  tab.key_up("up")
}

// Clicks the result's button, and returns the address in the link that was copied.
pub fn dare_a_friend(tab: BrowserTab) -> Text {
  tab.click("Dare a friend")
  link = tab.copied() else panic("nothing was copied")
  "/?{link.cut('?').1 else panic("{link} has no road")}"
}

// No test can make a browser drop a page, so another browser is given all that this one had stored.
pub fn dropped_and_reloaded(tab: BrowserTab) -> BrowserTab {
  reloaded = open_blank_tab(browser: "after tab {tab.number}")
  for area in [TabStorageArea.local, TabStorageArea.session] {
    for key in tab.stored_keys(area) { reloaded.store(area, key, tab.stored(area, key)) }
  }

  reloaded.visit(tab.address())
  reloaded
}

// Windows from the smallest phone's, either way up, and on both sides of each of the styles'
// breaks.
pub fn window_sizes() -> List<(Int, Int)> {
  var sizes: List<(Int, Int)> = [
    (360, 700), (740, 360), (375, 553), (320, 568), (560, 320), (1280, 700),
  ]
  for width in [320, 360, 568, 599, 600, 799, 800, 1280] {
    for height in [320, 499, 500, 639, 640, 800] {
      if width >= 568 or height > 320 { sizes.push((width, height)) }
    }
  }

  sizes
}
