// A town as a short code that fits in a link, such as "x7ycllslkz". The seed is between x and y.
// Then each move is a letter for its piece, and a letter for each of its coordinates. No move has a
// z, so a code that doesn't end with one has been cut short.
//
// An old code, such as "7-cllslk", has nothing to mark its end. It's still read, but never made.
import ./film { Seed }
import ./hex { max_coordinate }
import ./pieces { Piece }
import ./record { Built, Record }
import ./town { Move }

table letter_for(piece: Piece) -> u8 {
  :crystal => 'c'
  :street  => 's'
  :spire   => 't'
  :fern    => 'f'
}

pub fn code_for(record: Record) -> Text {
  claim result.bytes.first() == 'x' and not result.bytes[..result.size - 1].has('z')

  var code = "x{record.seed}y"
  for move in record.moves {
    code.push(letter_for(move.piece))
    for coordinate in [move.cell.q, move.cell.r] {
      code.push('a' + u8(coordinate + max_coordinate))
    }
  }

  code.push('z')
  code
}

// Returns none unless the code is for a town that the rules allow, move for move.
pub fn read(code: Str) -> Built? {
  claim terminates
  claim never panics
  claim if result is not none {
    code.size > 0 and (code[0] != 'x' or code.bytes.last() == 'z')
  }

  parts = if code.strip_prefix("x") is some(rest) {
    (try rest.strip_suffix("z")).cut('y')
  } else {
    code.cut('-')
  }

  (digits, some(letters)) = parts else return none
  seed = try Seed.of(try digits.parse_digits(10))
  var moves = List<Move>()
  for move_letters in letters.bytes.chunks(3) { moves.push(try read_move(move_letters)) }
  town = Record { seed, moves }.replay().built
  if town.moves != moves { return none }

  // An album's town may have no moves, but an old code that has none has just been cut short.
  if moves.is_empty() and not code.starts_with("x") { return none }
  town
}

pub proof fn a_cut_code_opens_nothing(record: Record, cut: Str) {
  spec code = code_for(record)
  claim if code.starts_with(cut) and cut != code { read(cut) is none }
}

fn read_move(letters: [u8]) -> Move? {
  [letter, q, r] = letters else return none
  Move {
    piece: try Piece.all.first_where(piece => letter_for(piece) == letter),
    cell: try hex.cell_at(coordinate_for(q), coordinate_for(r)),
  }
}

fn coordinate_for(letter: u8) -> Int { Int(letter) - Int('a') - max_coordinate }
