import ./helpers { at }
import ./town { Move }
import ./towns { braced_bridge, built_from, driftmere, record_of }

fn score(stars: Int, sprites: Int) -> Score { Score { stars, sprites } }

test verdict_on {
  score(3, 180), score(1, 707) => :beat
  score(1, 708), score(1, 707) => :beat
  score(1, 707), score(1, 707) => :tied
  score(1, 95), score(1, 707)  => :fell_short
  score(0, 900), score(1, 1)   => :fell_short
}

test "a saved town is scored up to its first refused move" {
  var town = record_of(driftmere)
  expect contender_for(town) == Contender { town: built_from(driftmere), score: score(3, 180) }
  town.moves.insert(8, Move { piece: :street, cell: at(0, -10) })
  built = built_from(braced_bridge)
  expect contender_for(town) == Contender { town: built, score: score(1, 95) }
}

// With so few bubbles and scores, there are many ties.
type Few = Int where 0 <= it <= 2

// Each town is told from the others by how many moves it has.
fn numbered(number: Int, figures: (Few, Few, Few)) -> Contender {
  moves = List.filled(number, Move { piece: :crystal, cell: at(0, 0) })
  Contender { town: record.made_up(figures.0, moves), score: score(figures.1, figures.2) }
}

// Tries each score from the top down.
fn first_with_top_score(field: [Contender], seed: Seed) -> Built? {
  for stars in reverse 0..=2 {
    for sprites in reverse 0..=2 {
      for it in field {
        if it.town.seed == seed and it.score == score(stars, sprites) { return it.town }
      }
    }
  }

  none
}

test "the town to beat and the album's best are those that a plain search finds" (
  rivals: (Few, Few, Few)?,
  mine: List<(Few, Few, Few)>,
) {
  album = List.filled_by(mine.size, i => numbered(i + 1, mine[i]))
  rival = rivals.map(figures => numbered(0, figures))
  everyone = if rival is some(it) { [it] + album } else { album }
  towns = album.map(it => it.town.record())
  field = field_for(1, rival?.town.record(), towns)
    .filter_map(town => everyone.first_where(it => it.town.record() == town))
  expect best_of(field)?.town == first_with_top_score(everyone, 1)

  marked = best_on_each_bubble(album.filter(it => contested_in(towns).has(it.town.record())))
  for seed in 0..=2 {
    best = if towns.count(town => town.seed == seed) >= 2 {
      first_with_top_score(album, seed)
    } else {
      none
    }

    expect marked.first_where(town => town.seed == seed) == best
    expect marked.count(town => town.seed == seed) <= 1
  }
}
