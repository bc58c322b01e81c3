// The notes that a placement plays: a chime for each copy that freezes, a thud for each that
// fails, and a flourish for a wish that's granted.
import ./art/painter { seconds_a_wave }
import ./rules/hex { Cell }
import ./rules/town { Town }
import ./rules/wishes

pub data Note { hertz: F64, delay: F64, is_chime: Bool }

// Any notes of this scale sound well together. They're in semitones above the lowest.
const pentatonic = [0, 2, 4, 7, 9]
const lowest_hertz = 293.66
const thud_hertz = 146.83
const seconds_a_spoke = 0.055

// A major chord, from the bottom up.
const flourish = [12, 16, 19, 24, 28]
const seconds_a_flourish_note = 0.11

pub fn of_latest_turn(town: Town) -> List<Note> {
  turn = town.moves.size
  var notes = List<Note>()
  for cell, tile in town.ice.tiles {
    if tile.froze.turn != turn { continue }
    delay = delay_of(cell) + F64(tile.froze.wave) * seconds_a_wave
    notes.push(Note { hertz: pitch_of(cell), delay, is_chime: true })
  }

  for setback in town.setbacks {
    if setback.plan.turn == turn {
      notes.push(Note { hertz: thud_hertz, delay: delay_of(setback.cell), is_chime: false })
    }
  }

  if wishes.settled_on_latest_turn(town).any(outcome => outcome.is_granted) {
    start = notes.map(note => note.delay).max() else 0.0
    for i, semitones in flourish {
      delay = start + F64(i + 1) * seconds_a_flourish_note
      notes.push(Note { hertz: hertz_of(semitones), delay, is_chime: true })
    }
  }

  notes.sorted_by(note => note.delay)
}

fn delay_of(cell: Cell) -> F64 { F64(Int(cell.bearing())) * seconds_a_spoke }

// The scale climbs clockwise, and starts higher as the town spreads.
fn pitch_of(cell: Cell) -> F64 {
  step = cell.ring() + Int(cell.bearing())
  hertz_of(step / pentatonic.size * 12 + pentatonic[step % pentatonic.size])
}

fn hertz_of(semitones: Int) -> F64 { lowest_hertz * (F64(semitones) / 12.0).exp2() }
