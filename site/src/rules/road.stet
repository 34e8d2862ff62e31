// The road, and the hopper that it comes from. This is the only record of what was laid: the
// picture and the motorcycle both read it.
import ./units { station_before, stations_per_yard, yards }

// The land at one station. Over a gap, `height` is that of the track that goes round it.
pub data Ground { height: Int, is_gap: Bool = false }

// The asphalt at one station.
pub data Patch { depth: Size, laid_at: Int }

pub type Road {
  pub readonly ground: List<Ground>,
  pub readonly load: Size,
  pub readonly hopper: Size,

  // There is a patch for each station that the paver has passed, even if it laid nothing there.
  pub readonly patches: List<Patch>,
}
  // Asphalt on the ground and in the hopper always adds up to the starting load.
  claim @patches.sum(patch => patch.depth) + @hopper == @load
  claim 0 < @ground.size and @patches.size <= @ground.size
  // None of it is ever laid in a gap.
  claim every i, patch in @patches {
    if @ground[i].is_gap { patch.depth == 0 }
  }

pub fn Road.new(take ground: List<Ground>, load: Size) -> Road {
  require not ground.is_empty()
  claim result.load == load and result.hopper == load and result.patches.is_empty()

  Road { ground, load, hopper: load, patches: [] }
}

pub fn Road.is_complete(self) -> Bool {
  claim result == (@patches.size >= @ground.size)

  @patches.size == @ground.size
}

// Lays the next station as deep as is wanted, or as deep as the hopper allows.
pub fn Road.lay(edit self, wanted: Size, now: Int) {
  require not @is_complete()
  spec is_gap = old @ground[old @patches.size].is_gap
  spec given = if is_gap { 0 } else { min(wanted, old @hopper) }
  claim @patches.size == old @patches.size + 1
  claim @patches[old @patches.size].depth == given and @patches[old @patches.size].laid_at == now
  claim every i, patch in old @patches { @patches[i] == patch }
  claim @ground == old @ground and @load == old @load

  depth = if @ground[@patches.size].is_gap { 0 } else { min(wanted, @hopper) }
  @hopper -= depth
  @patches.push(Patch { depth, laid_at: now })
}

// The land goes on, level, past both ends of the road.
pub fn Road.ground_at(self, station: Int) -> Ground {
  claim if 0 <= station < @ground.size { result == @ground[station] }

  @ground[station.clamp(0, @ground.size - 1)]
}

pub fn Road.depth_at(self, station: Int) -> Size {
  if @patches.get(station) is some(patch) { patch.depth } else { 0 }
}

// The height of the top of the asphalt, or of the ground where there is none.
pub fn Road.surface_at(self, station: Int) -> Int {
  @ground_at(station).height + @depth_at(station)
}

// The same height in yards, at x yards from home. The surface runs straight from one station to the
// next, and there is none between the lips of a gap.
pub fn Road.surface_under(self, x: F64) -> F64? {
  station = station_before(x)
  if @ground_at(station).is_gap or @ground_at(station + 1).is_gap { return none }
  (from, to) = (yards(@surface_at(station)), yards(@surface_at(station + 1)))
  from + (to - from) * (x * F64(stations_per_yard) - F64(station))
}

// How many pounds are on the ground. It's added up afresh, and not worked out from the hopper.
pub fn Road.laid(self) -> Int {
  claim result + @hopper == @load

  @patches.sum(patch => patch.depth)
}
