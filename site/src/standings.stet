// How towns stand against each other. Scoring a town means building it again, which is too slow to
// do for a large album on each move. So each score is worked out once, between the player's moves,
// and kept.
import ./game
import ./rules/contest { Contender, Verdict }
import ./rules/link
import ./rules/record { Built, Record }
import ./saving

// These are scored in about one frame's time.
const towns_at_a_time = 4

// The keys are the records' codes, which are quicker to look up than the records themselves.
var scored = Map<Text, Contender>()

fn if_scored(saved: Record) -> Contender? { @scored.get(link.code_for(saved)) }

pub live field = if game.is_building {
  contest.field_for(game.seed, game.rival?.record(), saving.album)
} else {
  []
}

// This is none for a moment, while the towns are being scored.
pub live to_beat = contest.best_of(once_scored(@field) else [])

task score_field {
  restart on @field

  await score(@field)
}

// How `finished` did against the town to beat.
pub data Result { finished: Built, verdict: Verdict, against: Contender }

// This doesn't wait, so it's right even if the towns are still being scored.
pub fn result_for(finished: Built, towns: [Record]) -> Result? {
  against = try contest.best_of(towns.map(town => score_now(town)))
  Result {
    finished,
    verdict: contest.verdict_on(score_now(finished.record()).score, against.score),
    against,
  }
}

fn score_now(town: Record) -> Contender { if_scored(town) else contest.contender_for(town) }

// What the album shows. It scores the towns that share a bubble, for two reasons: to mark the best,
// and to find any two records that build the same town. Until that's done, both are listed.
pub helper album_listing() {
  pub live towns = each_once(saving.album)
  live contested = contest.contested_in(@towns)
  live best = contest.best_on_each_bubble(once_scored(@contested) else [])

  task score_contested {
    restart on @contested

    await score(@contested)
  }

  pub fn is_best(saved: Record) -> Bool { if_scored(saved) is some(it) and @best.has(it.town) }

  fn each_once(album: [Record]) -> List<Record> {
    var seen = Set<Record>()
    album.filter(saved => seen.add(if_scored(saved)?.town.record() else saved))
  }
}

// Returns none until `score` has got through all of them.
fn once_scored(towns: [Record]) -> List<Contender>? {
  var contenders = List<Contender>()
  for town in towns { contenders.push(try if_scored(town)) }
  contenders
}

fn score(towns: [Record]) {
  var found = Map<Text, Contender>()
  for town in towns {
    code = link.code_for(town)
    if @scored.has(code) { continue }
    if found.size > 0 and found.size % towns_at_a_time == 0 { await sleep(1ms) }
    found[code] = contest.contender_for(town)
  }

  for code, contender in found { @scored[code] = contender }
}
