test "a wheel sinks less as the asphalt cools, and not at all after 24 seconds" {
  patch = Patch { depth: 120, laid_at: 5000 }
  expect [5000, 11_000, 17_000, 29_000, 90_000].map(now => sink(patch, now)) == [120, 90, 60, 0, 0]
  expect heat(patch, 11_000) == 0.75
}

test "only the top of a deep fill gives way" {
  expect sink(Patch { depth: 1500, laid_at: 0 }, 12_000) == 110
}

test "a patch that the plate has yet to reach is no softer than a fresh one" {
  expect sink(Patch { depth: 120, laid_at: 5000 }, 4900) == 120
}
