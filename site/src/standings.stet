// How towns stand against each other. Scoring a town means building it again, which is too slow to
// do for a large album on each move. So each score is worked out once, between the player's moves,
// and kept.
import ./game
import ./rules/contest { Contender, Verdict }
import ./rules/link
import ./rules/record { Record }

// These are scored in about one frame's time.
const towns_at_a_time = 4

// The keys are the codes of the towns as they were saved.
var scored = Map<Text, Contender>()

pub live field = if game.is_building {
  contest.field_for(game.seed, game.rival, game.album)
} else {
  []
}

// This is none for a moment, while the towns are being scored.
pub live to_beat = contest.best_of(once_scored(@field) else [])

// How `finished` did against the town to beat.
pub data Result { finished: Record, verdict: Verdict, against: Contender }

// This doesn't wait, so it's right even if the towns are still being scored.
pub fn result_for(finished: Record, towns: [Record]) -> Result? {
  against = try contest.best_of(towns.map(town => score_now(town)))
  Result {
    finished,
    verdict: contest.verdict_on(score_now(finished).score, against.score),
    against,
  }
}

fn score_now(town: Record) -> Contender {
  @scored.get(link.code_for(town)) else contest.contender_for(town)
}

// A saved town without its refused moves, once it's been scored. Until then, it's as it was saved.
pub fn as_built(saved: Record) -> Record { @scored.get(link.code_for(saved))?.town else saved }

// Leaves out any town that's the same as an earlier one, as far as scoring them has shown.
pub fn each_once(towns: [Record]) -> List<Record> {
  var seen = Set<Record>()
  towns.filter(town => seen.add(as_built(town)))
}

task score_field {
  restart on @field

  await score(@field)
}

// Returns none until `score` has got through all of them.
pub fn once_scored(towns: [Record]) -> List<Contender>? {
  var contenders = List<Contender>()
  for town in towns { contenders.push(try @scored.get(link.code_for(town))) }
  contenders
}

pub fn score(towns: [Record]) {
  var found = Map<Text, Contender>()
  for town in towns {
    code = link.code_for(town)
    if @scored.has(code) { continue }
    if found.size > 0 and found.size % towns_at_a_time == 0 { await sleep(1ms) }
    found[code] = contest.contender_for(town)
  }

  for code, contender in found { @scored[code] = contender }
}
