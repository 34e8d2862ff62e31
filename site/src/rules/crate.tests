// A crate that has borne each jolt for a tick of 5 ms. A tick's place is its position in the list.
fn shaken(jolts: [F64]) -> Crate {
  var crate = Crate()
  for tick, jolt in jolts { crate.bear(jolt, F64(tick), 5) }
  crate
}

fn calm(ms: Int) -> List<F64> { List.filled(ms / 5, 1.99) }

fn counts(crate: Crate) -> List<Int> { crate.splats.map(splat => splat.eggs) }

expect [0.0, 1.999, 2.0, 2.999, 3.0, 12.999, 13.0, 1e30].map(jolt => shaken([jolt]).whole)
  == [48, 48, 47, 47, 46, 37, 36, 36]

test "a knock breaks eggs as it rises, counts its peak once, and is marked where it began" {
  jolts = [1.0, 2.5, 4.2, 1.0, 4.9, 3.0, 5.0]
  expect List.filled_by(7, i => shaken(jolts[..i + 1]).whole) == [48, 47, 45, 45, 45, 45, 44]
  expect shaken(jolts).splats == [Splat { x: 1.0, eggs: 4 }]
}

test "a knock ends after 250 ms in a row below 2 g, and no sooner" {
  expect counts(shaken([4.0] + calm(245) + [3.0])) == [3]
  expect counts(shaken([4.0] + calm(250) + [3.0])) == [3, 2]
  expect counts(shaken([4.0] + calm(245) + [2.0] + calm(245) + [3.0])) == [3]
}

test "the last eggs go to the knock that finds them, and an empty crate leaves no splat" {
  crate = shaken([20.0, 20.0, 20.0, 11.0, 9.0, 9.0].flat_map(jolt => [jolt] + calm(250)))
  expect counts(crate) == [12, 12, 12, 10, 2] and crate.whole == 0
}

test "the worst splat is the first ridden of the biggest" {
  expect Crate().worst_splat() is none
  crate = shaken([2.0, 6.0, 6.9, 3.0].flat_map(jolt => [jolt] + calm(250)))
  expect crate.worst_splat() == Splat { x: 51.0, eggs: 5 }
}

// The ticket's rules, applied to a whole ride at once.
fn model(jolts: [F64]) -> List<Splat> {
  var knocks = List<(Int, F64)>()
  for tick, jolt in jolts {
    if jolt < 2.0 { continue }
    if jolts[max(tick - 50, 0)..tick].all(earlier => earlier < 2.0) { knocks.push((tick, jolt)) }
    edit knock = knocks[knocks.size - 1]
    knock.1 = max(knock.1, jolt)
  }

  var splats = List<Splat>(), left = 48
  for (tick, peak) in knocks {
    var eggs = 0
    while eggs < 12 and eggs < left and peak >= F64(eggs + 2) { eggs += 1 }
    left -= eggs
    if eggs > 0 { splats.push(Splat { x: F64(tick), eggs }) }
  }

  splats
}

test "any jolts leave the splats that the model does" (bumps: List<(u8, u8)>) {
  // Each bump is a jolt of up to 16 g, and then a calm that's often close to 250 ms.
  jolts = bumps.flat_map(((size, pause)) => {
    [F64(size) / 16.0] + calm([0, 5, 120, 245, 250, 255][pause % 6])
  })

  crate = shaken(jolts)
  expect crate.splats == model(jolts) and crate.whole == 48 - counts(crate).sum()
}
