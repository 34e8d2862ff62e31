// The crate of eggs, and the knocks that break them.

pub const full_crate = 48

pub type Eggs = Int where 0 <= it <= full_crate

// A jolt of this many g is a knock, and each further g breaks another egg.
const knocking_jolt = 2
const most_in_a_knock = 12

// A knock is over once the jolt has stayed below that for this many ms.
const settling_time = 250

// What one knock broke. It began with the bike's center `x` yards from home.
pub data Splat { x: F64, eggs: Int }

pub type Crate {
  pub readonly whole: Eggs,

  // These are in the order that they were ridden.
  pub readonly splats: List<Splat>,

  // How many more ms of calm will end the knock that made the last splat. It's 0 once that's over.
  unsettled: Size,
}
  // Whole eggs and the counts on the splats always add up to 48.
  claim @whole + @splats.sum(splat => splat.eggs) == 48
  claim every splat in @splats { 1 <= splat.eggs <= 12 }
  claim @unsettled == 0 or not @splats.is_empty()

pub fn Crate.new() -> Crate {
  claim result.whole == 48 and result.splats.is_empty()

  Crate { whole: full_crate, splats: [], unsettled: 0 }
}

// The crate bears a jolt of this many g for `ms`, at `x` yards from home.
pub fn Crate.bear(edit self, jolt: F64, x: F64, ms: Size) {
  // No egg mends, and none breaks below 2 g.
  claim @whole <= old @whole
  claim if not (jolt >= 2.0) { @whole == old @whole and identical(@splats, old @splats) }

  // A knock goes on until there have been 250 ms in a row below 2 g.
  spec is_knock = jolt >= 2.0 and old @whole > 0
  claim @unsettled == if is_knock { 250 } else { max(old @unsettled - ms, 0) }

  // It has one splat, where it began, which counts what its hardest jolt breaks.
  spec so_far = if old @unsettled > 0 { old @splats.last()?.eggs else 0 } else { 0 }
  claim if is_knock {
    @whole == max(old @whole + so_far - max(toll(jolt), so_far), 0)
  }

  claim @splats.size == old @splats.size + if is_knock and old @unsettled == 0 { 1 } else { 0 }
  claim if @splats.size > old @splats.size { identical(@splats[old @splats.size].x, x) }
  claim every i, splat in old @splats {
    identical(@splats[i].x, splat.x) and (@splats[i].eggs == splat.eggs or i == @splats.size - 1)
  }

  wanted = toll(jolt)
  if wanted == 0 or @whole == 0 {
    @unsettled = max(@unsettled - ms, 0)
    return
  }

  if @unsettled == 0 { @splats.push(Splat { x, eggs: 0 }) }
  @unsettled = settling_time
  edit splat = @splats[@splats.size - 1]
  broken = min(max(wanted - splat.eggs, 0), @whole)
  splat.eggs += broken
  @whole -= broken
}

// How many eggs a knock has broken by the time that it reaches this jolt, if there are enough.
fn toll(jolt: F64) -> Int {
  claim 0 <= result <= 12 and every eggs in 1..=12 { (result >= eggs) == (jolt >= F64(eggs + 1)) }

  (jolt.floor() - F64(knocking_jolt - 1)).to_int_clamped(0, most_in_a_knock)
}

// The first ridden of the biggest splats.
pub fn Crate.worst_splat(self) -> Splat? {
  @splats.first_where(splat => @splats.all(other => other.eggs <= splat.eggs))
}
