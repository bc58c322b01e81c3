// Which of two towns is better, and which town there is to beat.
import ./census
import ./film { Seed }
import ./record { Built, Record }
import ./wishes

pub data Score { stars: Int, sprites: Int }
pub data Contender { town: Built, score: Score }
pub type Verdict = beat | tied | fell_short

// A saved town competes as just its moves before the first that's refused.
pub fn contender_for(saved: Record) -> Contender {
  claim terminates
  claim never panics
  claim result.town.seed == saved.seed
  claim result.town.moves == record.replay(film.blow(saved.seed), saved.moves).moves

  replay = saved.replay()
  Contender {
    town: replay.built,
    score: Score { stars: wishes.stars_in(replay.town), sprites: census.sprites_in(replay.town) },
  }
}

fn Score.standing(self) -> (Int, Int) { (@stars, @sprites) }

// README.md's rule. It shares no helper with the code that it checks.
spec fn is_better(a: Score, b: Score) -> Bool {
  a.stars > b.stars or (a.stars == b.stars and a.sprites > b.sprites)
}

pub fn verdict_on(mine: Score, theirs: Score) -> Verdict {
  claim (result == :beat) == is_better(mine, theirs)
  claim (result == :fell_short) == is_better(theirs, mine)
  claim (result == :tied) == (mine == theirs)

  if mine == theirs {
    :tied
  } else if mine.standing() > theirs.standing() {
    :beat
  } else {
    :fell_short
  }
}

// The towns that one on this bubble is up against. The rival comes first, and then the newest.
pub fn field_for(seed: Seed, rival: Record?, album: [Record]) -> List<Record> {
  claim every town in result { town.seed == seed and (rival == town or album.has(town)) }
  claim every town in album { town.seed != seed or result.has(town) }
  claim if rival?.seed == seed { result.first() == rival }

  mine = album.filter(town => town.seed == seed)
  if rival is some(town) and town.seed == seed { [town] + mine } else { mine }
}

// A tie goes to the earliest in the list.
pub fn best_of(field: [Contender]) -> Contender? {
  claim (result is none) == field.is_empty()
  claim if result is some(best) {
    (every other in field { not is_better(other.score, best.score) }) and any i in 0..field.size {
      field[i] == best and every earlier in field[..i] { is_better(best.score, earlier.score) }
    }
  }

  field.max_by(contender => contender.score.standing())
}

// The album's towns that share their bubble with another.
pub fn contested_in(album: [Record]) -> List<Record> {
  var counts = Map<Seed, Int>()
  for town in album { counts.get_or_insert(town.seed, 0) += 1 }
  album.filter(town => counts[town.seed] > 1)
}

pub fn best_on_each_bubble(field: [Contender]) -> List<Built> {
  var by_bubble = Map<Seed, List<Contender>>()
  for contender in field {
    by_bubble.get_or_insert(contender.town.seed, []).push(contender)
  }

  by_bubble.values().filter_map(on_one => best_of(on_one)?.town)
}
