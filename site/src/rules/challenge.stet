// A road and a time to beat on it, written short enough to go in a link.
import ./course { Course }
import ./paver { Move }
import ./plate { Tilt, max_tilt }

// It holds the paver's moves and not the road, so no link can give a road that breaks the rules.
pub data Challenge { course: Course, time: u32, moves: List<Move> }

// A move is a letter from a to q, by its tilt, and it's a capital if the paver was hurrying.
fn letter(move: Move) -> u8 {
  claim move_of(result) == move and result < 128

  u8((if move.is_hurrying { Int('A') } else { Int('a') }) + move.tilt + max_tilt)
}

fn move_of(byte: u8) -> Move? {
  is_hurrying = byte < 'a'
  notch = Int(byte) - (if is_hurrying { Int('A') } else { Int('a') }) - max_tilt
  Move { tilt: try Tilt.of(notch), is_hurrying }
}

pub fn Challenge.code(self) -> Text {
  var code = "{@course.name}-{@time}-"
  for move in @moves { code.push(letter(move)) }
  code
}

// It's none unless the code has a move for every station, since links often get cut short.
pub fn Challenge.read(code: Str) -> Challenge? {
  [name, time, letters] = code.split('-').list() else return none
  course = try Course.from_name(name)
  var moves = List<Move>()
  for byte in letters.bytes { moves.push(try move_of(byte)) }
  if moves.size != course.stations() { return none }
  Challenge { course, time: try u32.of(try time.to_int()), moves }
}
