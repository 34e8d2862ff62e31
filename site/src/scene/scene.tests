import test_tabs { BrowserTab, becomes_true, css, open_tab, wait }
import ../helpers {
  Column, Spot, attribute, corners, drawn_asphalt, hold, hurry_to_the_end, lower_frame_rate, number,
  open_creek, open_hot_creek, pave_with_a_ramp, position, ride_flat_out, ride_time, spot,
}
import ../rules/dare { Dare }
import ../rules/course { Course }
import ../rules/foreman

with test_tabs

test "Dry Creek is drawn as two pieces of land, with a ravine between them" {
  tab = open_creek()
  expect tab.count(css(".earth")) == 2 and tab.count(css(".ravine")) == 1
  expect tab.texts(css(".post")) == ["20", "40", "80", "100"]
}

test "the paver waits to be sent off, and then lays a level mat behind its plate" {
  tab = open_creek()
  wait(1s)
  expect drawn_asphalt(tab).is_empty()
  tab.press("right")
  wait(2s)
  mat = drawn_asphalt(tab)
  expect mat.size == 19 and mat.all(column => column.top == 110)
  expect 8400 < position(tab, ".plate").x < 8700
}

test "holding Right hurries the paver" {
  tab = open_creek()
  hold(tab, "right", 1020ms)

  // A station is begun every 45 ms, from 0 to 990.
  expect drawn_asphalt(tab).size == 23
}

test "the plate follows the dots, and answers the lever slowly" {
  tab = open_creek()
  for _ in 0..3 { tab.press("up") }
  dot = ".forecast:last-of-type"
  forecast = spot("{attribute(tab, dot, "cx")},{attribute(tab, dot, "cy")}")
  tab.press("right")
  wait(3s)
  mat = drawn_asphalt(tab)
  expect mat[..4].map(column => column.top) == [120, 138, 163, 194]
  expect mat[23].x == forecast.x and mat[23].top == forecast.y
}

// How far the bottom of the rear tire is below the top of a level mat.
fn sunk(tab: BrowserTab) -> Int { 110 - (position(tab, ".rear-wheel").y - 400) }

test "the bike stands in the hot mat, and rises out of it as it cools" {
  tab = open_creek()
  hurry_to_the_end(tab)
  depth = drawn_asphalt(tab).first_where(column => column.x == 119_000)?.depth else 0
  expect (sunk(tab) - depth).abs() < 15
  wait(12s)
  expect (sunk(tab) - depth / 2).abs() < 8
  wait(12s)
  expect sunk(tab) == 0
}

test "the asphalt is colored by how long it has had to cool" {
  tab = open_creek()
  tab.press("right")
  wait(6110ms)

  // Station 0 was laid 6 seconds ago, and station 48 about 0.7 seconds ago.
  expect attribute(tab, "#heat > :nth-child(1)", "style").contains("75%")
  expect attribute(tab, "#heat > :nth-child(7)", "style").contains("97%")
}

// The heat that's drawn at home, at 40 yards and at the far end.
fn drawn_heat(tab: BrowserTab) -> List<Text> {
  [1, 11, 31].map(stop => attribute(tab, "#heat > :nth-child({stop})", "style"))
}

test "a friend's road starts as hot as when it was finished, and cools as it's ridden" {
  tab = open_hot_creek()
  lower_frame_rate(tab)
  wait(5s)

  // Those stations were laid 11,385 ms, 7,785 ms and no time before the paver finished.
  expect drawn_heat(tab) == ["--heat: 53%;", "--heat: 68%;", "--heat: 100%;"]
  tab.key_down("up")
  expect becomes_true(10s, () => ride_time(tab) >= 3600)
  expect drawn_heat(tab) == ["--heat: 28%;", "--heat: 43%;", "--heat: 75%;"]
}

test "the throttle takes the bike toward home on the road that was laid, and the brake stops it" {
  tab = open_creek()
  hurry_to_the_end(tab)
  laid = drawn_asphalt(tab)
  hold(tab, "up", 4s)
  expect 100_000 < position(tab, ".bike").x < 112_000
  hold(tab, "down", 2s)
  stopped = position(tab, ".bike").x
  hold(tab, "down", 1s)
  expect (position(tab, ".bike").x - stopped).abs() < 20
  expect drawn_asphalt(tab) == laid
}

test "leaning back on the throttle lifts the front wheel, and leaning forward doesn't" {
  (key, lifts) = each(("right", true), ("left", false))
  tab = open_creek()
  hurry_to_the_end(tab)
  wait(2400ms)
  tab.key_down("up")
  hold(tab, key, 800ms)
  expect (position(tab, ".front-wheel").y > 600) == lifts
}

test "hot asphalt steams and throws tar, and cold asphalt does neither" {
  (delay, is_hot) = each((0s, true), (25s, false))
  tab = open_creek()
  hurry_to_the_end(tab)
  wait(delay)
  hold(tab, "up", 3500ms)
  expect (tab.count(css(".steam")) > 0) == is_hot and (tab.count(css(".tar")) > 0) == is_hot
}

test "a crash throws the rider, who is back on the bike for the next try" {
  tab = open_creek()
  hurry_to_the_end(tab)
  ride_flat_out(tab)
  expect tab.count(css(".thrown .rider")) == 1 and tab.count(css(".bike .rider")) == 0
  tab.click("Ride again")
  expect tab.count(css(".thrown")) == 0 and tab.count(css(".bike .rider")) == 1
}

test "the blue ramp stands on the far lip of the gap, and slopes away from it" {
  tab = open_creek()
  ramp = corners(tab, ".takeoff")
  (foot, lip, next) = (ramp[0], ramp[1], ramp[2])
  expect foot.x == 70_000 and lip.x == 70_000 and lip.y - foot.y == 985
  expect next.x == 70_500 and lip.y - next.y == 115
}

// How many mils there are between a tire and the drawn asphalt. It's negative if they overlap.
fn clearance(hub: Spot, mat: [Column]) -> F64 {
  var nearest = 10_000.0
  for i in 1..mat.size {
    (from, to) = (mat[i - 1], mat[i])
    if to.x - from.x > 500 or (from.x - hub.x).abs() > 1000 { continue }
    for step in 0..=50 {
      across = F64(from.x + step * 10 - hub.x)
      up = F64(from.top - hub.y) + F64((to.top - from.top) * step) / 50.0
      nearest = min(nearest, across.hypot(up))
    }
  }

  nearest - 400.0
}

test "on a cold road, the drawn tire runs along the top of the drawn asphalt, ramp and all" {
  set_time_limit(120s)
  tab = open_creek()
  pave_with_a_ramp(tab)
  wait(24s)
  mat = drawn_asphalt(tab)
  tab.key_down("up")
  var touches = List<Spot>()
  while position(tab, ".bike").x > 5000 and tab.count(css(".thrown")) == 0 {
    wait(100ms)
    hub = position(tab, ".rear-wheel")
    expect clearance(hub, mat) > -2.0
    if clearance(hub, mat) < 2.0 { touches.push(hub) }
  }

  expect touches.size > 40 and touches.any(hub => 70_000 < hub.x < 75_000 and hub.y > 900)
}

// The hot creek's mat as it bears a wheel, when the ride's clock shows `time`. The paver took 45 ms
// over a station and 90 over each of the gap's 13, and the countdown took 2,400.
fn softened(mat: [Column], time: Int) -> List<Column> {
  mat.map(column => {
    station = column.x / 500
    age = time + 2400 + (240 - station) * 45 + if station < 127 { 13 * 45 } else { 0 }
    sink = min(column.depth, 220) * max(24_000 - age, 0) / 24_000
    Column { ..column, top: column.top - sink, depth: column.depth - sink }
  })
}

test "on a hot road, each drawn tire is sunk by its stretch's age, all the way home" {
  set_time_limit(120s)
  wheel = each(".front-wheel", ".rear-wheel")
  tab = open_hot_creek()
  lower_frame_rate(tab)
  mat = drawn_asphalt(tab)
  tab.key_down("up")
  expect becomes_true(3s, () => ride_time(tab) > 0)
  var touches = List<Spot>()
  while position(tab, ".bike").x > 3000 {
    expect tab.count(css(".thrown")) == 0
    (hub, center) = (position(tab, wheel), position(tab, ".bike"))
    gap = clearance(hub, softened(mat, ride_time(tab)))
    expect gap > -2.0
    if gap < 2.0 {
      touches.push(hub)
    } else {
      // A wheel that's off the road hangs at the full stretch of its spring.
      expect F64(hub.x - center.x).hypot(F64(hub.y - center.y)).is_near(986.2, 2.0)
    }

    wait(100ms)
  }

  expect touches.size > 50
    and touches.any(hub => hub.x > 110_000)
    and touches.any(hub => hub.x < 20_000)
}

const bike_styles: [u8] = embed "bike_art.css"

test "a tire is drawn as big as the wheel that the rules rest on the road" {
  tab = open_hot_creek()
  style = bike_styles.cut_bytes(".tire \{").1?.cut('}').0 else panic("a tire has no style")
  stroke = style.cut_bytes("stroke-width:").1?.trim().utf8() else panic("a tire has no stroke")
  expect number(attribute(tab, ".front-wheel .tire", "r")) + number(stroke) / 2.0 == 40.0
}

test "every course's asphalt is drawn as it was laid, on land that's drawn as it lies" {
  course = each(Course.all)
  moves = foreman.moves(course.bare_road(), course.gaps())
  road = Run(course, moves).paver.road
  tab = open_tab("/?road={Dare { course, time: 9000, moves }.code()}")
  var laid = List<Column>(), land = List<Spot>()
  for station, ground in road.ground {
    if ground.is_gap { continue }
    depth = road.patches[station].depth
    laid.push(Column { x: station * 500, top: ground.height + depth, depth })
  }

  expect drawn_asphalt(tab) == laid
  for piece in 0..=course.gaps().size {
    land.append(corners(tab, ".world > polygon:nth-child({piece + 1} of .earth)"))
  }

  expect laid.all(column => land.has(Spot { x: column.x, y: column.top - column.depth }))
}

test "the clock stops as the drawn bike passes the drawn flag" {
  set_time_limit(120s)
  tab = open_hot_creek()
  lower_frame_rate(tab)
  flag = position(tab, "g:has(> .flagpole)").x
  tab.key_down("up")
  expect becomes_true(20s, () => position(tab, ".bike").x < flag + 4000)
  tab.set_frame_rate(100)
  while position(tab, ".bike").x > flag { wait(10ms) }
  crossing = ride_time(tab)
  expect position(tab, ".bike").x > flag - 300
  wait(2s)
  expect tab.count(css(".receipt")) == 1 and 0 <= ride_time(tab) - crossing <= 10
}

const page_styles: [u8] = embed "../../style.css"

// How bright the first color of this name is in `styles`, from 0 to 1.
fn luminance(styles: [u8], name: Str) -> F64 {
  hex = styles.cut_bytes("--{name}: #").1 else panic("there is no {name}")
  var total = 0.0
  for i, weight in [0.2126, 0.7152, 0.0722] {
    level = hex[i * 2..i * 2 + 2].parse_digits(16) else panic("{name} isn't a color")
    total += weight * (F64(level) / 255.0).pow(2.2)
  }

  total
}

test "at midnight, the top of a ravine is far brighter than the asphalt" {
  midnight = page_styles.cut_bytes(".course-leap \{").1?.cut('}').0 else panic("it has no style")
  contrast = (luminance(midnight, "mist") + 0.05) / (luminance(page_styles, "cold-asphalt") + 0.05)
  expect contrast > 4.5
}
