// The one road that the game remembers: the last that the player paved or changed, and threw away.
import storage
import ./rules/kept_road { KeptRoad }
import ./rules/run { Run }

live remembered = storage.slot<KeptRoad?>("road", none)

// A browser that's short of memory drops a hidden page without a word, and reloads it when the
// player comes back. So until then, the tab has a copy of its road.
live hidden_copy = storage.slot<KeptRoad?>("hidden-road", none, area: :session, shows_notice: false)

// The remembered road, unless the player is on it already, which they can't be in a dare.
pub fn on_offer(run: Run) -> KeptRoad? {
  road = try @remembered.value
  if run.origin is :own | :borrowed and road.is_road_of(run) { none } else { road }
}

// Whatever takes the player off a road calls this first.
pub fn throw_away(run: Run) {
  if road_to_keep(run) is some(road) { @remembered.set(road) }
}

// Even the remembered road needs its copy, since another tab may replace that one.
pub fn keep_hidden_copy(run: Run) { @hidden_copy.set(road_to_keep(run)) }

pub fn discard_hidden_copy() { @hidden_copy.set(none) }

// A copy that's there as the page loads was left by a dropped page, and so counts as thrown away.
pub fn recover_hidden_copy() {
  if @hidden_copy.value is some(road) { @remembered.set(road) }
}

fn road_to_keep(run: Run) -> KeptRoad? {
  // It's never the foreman's road, or a friend's that the player hasn't worked on.
  claim if result is some(road) {
    run.origin != :foreman
      and (run.origin is not :dare(_)
        or (run.redone_at is some(kept) and kept < run.paver.moves.size))
      and road.is_road_of(run)
  }

  if run.has_players_work() { KeptRoad.of(run) } else { none }
}
