import ./helpers { at, choose_move }
import ./town { Town }
import ./towns { shiverholt }

test "a code spells out the seed and the moves" {
  moves = [Move { piece: :crystal, cell: at(0, 0) }, Move { piece: :street, cell: at(0, -1) }]
  expect code_for(Record { seed: 7, moves }) == "x7ycllslkz"
  expect read(each("x7ycllslkz", "7-cllslk"))?.record() == Record { seed: 7, moves }
}

test "any town comes back from its code" (seed: Seed, choices: [u16; 16]) {
  var town = Town(film.blow(seed))
  for choice in choices { town.place(choose_move(town, choice) else continue) }
  built = Record { seed, moves: town.moves }
  expect read(code_for(built))?.record() == built
}

test "a town with no moves has a code too, since an album can hold one" {
  expect code_for(Record { seed: 7 }) == "x7yz" and read("x7yz")?.record() == Record { seed: 7 }
}

test "every move has letters of its own, which are safe in a link" {
  for piece in Piece.all {
    for cell in hex.all_cells() {
      move = Move { piece, cell }
      letters = code_for(Record { seed: 7, moves: [move] }).bytes[3..6]
      expect letters.all(letter => letter is 'a'..='z') and read_move(letters) == move
    }
  }
}

test "a code isn't read if it goes on after the last tile, however far" {
  expect read(shiverholt)?.moves.size == 27
  expect read(shiverholt + "slb".repeat(each(1, 100_000))) is none
}

test "a code that's damaged, or that breaks the rules, isn't read" {
  damaged = ["", "7", "7-", "-cll", "7-cllsl", "7-cllxlk", "7-cllsww", "7-cllsé", "100000000-cll"]
  illegal = ["7-slk", "7-cllslj", "7-cllcll", "7-cllslkslk"]
  expect read(each(damaged)) is none
  expect read(each(illegal)) is none
  for code in damaged.filter(code => code != "7-") {
    expect read("x{code.replace("-", "y")}z") is none
  }

  for code in illegal { expect read("x{code.replace("-", "y")}z") is none }
}

test "a code that has lost its start, or mixes the two forms, isn't read" {
  expect read("x14ycllflkz"[each(1..11)..]) is none
  for code in ["x7-cll", "x7-cllz", "7-cllz", "7ycll", "x7ycllzslk"] { expect read(code) is none }
}

test "no text makes the reader panic" (text: Text) {
  if read("7-cll{text}") is some(found) { expect found.seed == 7 }
}
