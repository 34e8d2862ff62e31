import test_tabs { css, wait }
import ./helpers { attribute, drawn_asphalt, hold, open_creek, position, spot }

with test_tabs

test "Dry Creek is drawn as two pieces of land, with a ravine between them" {
  tab = open_creek()
  expect tab.count(css(".earth")) == 2 and tab.count(css(".ravine")) == 1
  expect tab.texts(css(".post")) == ["20", "40", "80", "100"]
}

test "the paver waits to be sent off, and then lays a level mat behind its plate" {
  tab = open_creek()
  wait(1s)
  expect drawn_asphalt(tab).is_empty()
  tab.press("right")
  wait(2s)
  mat = drawn_asphalt(tab)
  expect mat.size == 19 and mat.all(column => column.top == 110)
  expect 8400 < position(tab, ".plate").x < 8700
}

test "holding Right hurries the paver" {
  tab = open_creek()
  hold(tab, "right", 1020ms)

  // A station is begun every 45 ms, from 0 to 990.
  expect drawn_asphalt(tab).size == 23
}

test "the plate follows the dots, and answers the lever slowly" {
  tab = open_creek()
  for _ in 0..3 { tab.press("up") }
  dot = ".forecast:last-of-type"
  forecast = spot("{attribute(tab, dot, "cx")},{attribute(tab, dot, "cy")}")
  tab.press("right")
  wait(3s)
  mat = drawn_asphalt(tab)
  expect mat[..4].map(column => column.top) == [120, 138, 163, 194]
  expect mat[23].x == forecast.x and mat[23].top == forecast.y
}
