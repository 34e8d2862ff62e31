// A road and a ride to beat on it, written short enough to go in a link.
import ./course { Course }
import ./crate { Eggs }
import ./paver { Move }
import ./plate { Tilt, max_tilt }
import ./run { Run }

// It holds the paver's moves and not the road, so no link can give a road that breaks the rules.
// `eggs` is none for a race.
pub data Dare { course: Course, time: u32, moves: List<Move>, eggs: Eggs? = none }

// A move is a letter from a to q, by its tilt, and it's a capital if the paver was hurrying.
fn letter(move: Move) -> u8 {
  claim move_of(result) == move and result < 128

  u8((if move.is_hurrying { Int('A') } else { Int('a') }) + move.tilt + max_tilt)
}

fn move_of(byte: u8) -> Move? {
  is_hurrying = byte < 'a'
  notch = Int(byte) - (if is_hurrying { Int('A') } else { Int('a') }) - max_tilt
  Move { tilt: try Tilt.of(notch), is_hurrying }
}

spec fn spelled(dare: Dare) -> [u8] {
  "{dare.course.name}-{dare.time}-".bytes + dare.moves.map(letter)
}

spec fn is_whole(dare: Dare) -> Bool { dare.moves.size == dare.course.stations() }

pub fn Dare.code(self) -> Text {
  claim result.bytes == spelled(self)

  var code = "{@course.name}-{@time}-"
  for move in @moves { code.push(letter(move)) }
  code
}

// The eggs go beside the code and not in it, so a race's link is just as it always was.
pub fn Dare.query(self) -> Text {
  if @eggs is some(eggs) { "road={@code()}&eggs={eggs}" } else { "road={@code()}" }
}

spec fn spells_eggs(count: Str?, dare: Dare) -> Bool {
  if dare.eggs is some(eggs) { count is some(text) and text == "{eggs}" } else { count is none }
}

// It's none unless the code has a move for every station, since links often get cut short.
pub fn Dare.read(code: Str, egg_count: Str? = none) -> Dare? {
  claim if result is some(dare) { is_whole(dare) }
  claim every sent: Dare {
    if is_whole(sent) and code.bytes == spelled(sent) and spells_eggs(egg_count, sent) {
      result == sent
    }
  }

  [name, time, letters] = code.split('-').list() else return none
  course = try Course.from_name(name)
  var moves = List<Move>()
  for at, byte in letters.bytes {
    invariant moves.size == at and every i, move in moves { move_of(letters.bytes[i]) == move }

    moves.push(try move_of(byte))
  }

  if moves.size != course.stations() { return none }
  var eggs: Eggs? = none
  if egg_count is some(count) { eggs = try Eggs.of(try count.bytes.parse_digits(10)) }
  Dare { course, time: try u32.of(try time.to_int()), moves, eggs }
}

// Whatever is in a link, it's either refused or gives a road that's paved from end to end.
pub proof fn a_link_gives_a_whole_road(code: Str, egg_count: Str?) {
  claim if Dare.read(code, egg_count: egg_count) is some(dare) {
    if Run(dare.course, dare.moves) returns run { run.paver.road.is_complete() }
  }
}

pub proof fn reads_back(dare: Dare, egg_count: Str?) {
  require is_whole(dare) and spells_eggs(egg_count, dare)
  claim Dare.read(dare.code(), egg_count: egg_count) == dare
}
