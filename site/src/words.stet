// The sentences that tell the player what the rules decided.
import ./names
import ./rules/contest { Contender, Score, Verdict }
import ./rules/film { Ground }
import ./rules/flaws { Flaw }
import ./rules/forecast { Forecast, Landing }
import ./rules/hex { Cell }
import ./rules/history { Lifted }
import ./rules/lift { Lift }
import ./rules/pieces { Piece, Trouble }
import ./rules/town { Setback, Town }
import ./rules/wishes { Outcome }

pub fn capitalized(text: Str) -> Text {
  if text.is_empty() { "" } else { text[..1].upper_ascii() + text[1..] }
}

pub fn place_name(cell: Cell) -> Str {
  if cell == hex.center { "center" } else { cell.bearing().label }
}

// Each cell has its own, such as "North, 5 steps out, 1 clockwise".
pub fn heading_for(cell: Cell) -> Text {
  on_spoke = "{capitalized(place_name(cell))}, {cell.ring().with_noun("step", "steps")} out"
  aside = cell.steps_aside()
  if aside == 0 { return on_spoke }
  "{on_spoke}, {aside.abs()} {if aside > 0 { "clockwise" } else { "counterclockwise" }}"
}

pub table spoiling(ground: Ground) -> Str {
  :thin => "falls through"
  :dust => "chokes"
  :rose => "sinks"
  else  => "wilts"
}

table thriving(piece: Piece) -> Str {
  :spire => "is gilded"
  :fern  => "blooms"
  else   => "glitters"
}

pub fn trouble_text(trouble: Trouble, ground: Ground) -> Str {
  match trouble {
    :spoiled => spoiling(ground)
    :cut_off => "no ice beside it"
    :no_street => "no street beside it"
    :unbraced => "needs a brace"
  }
}

pub fn fate_text(landing: Landing, forecast: Forecast) -> Text {
  piece = forecast.move.piece
  match landing.fate {
    :already_ice(standing) => "{standing.label}"
    :fails_by(trouble) => trouble_text(trouble, landing.ground)
    :takes => {
      verb = if forecast.tone_of(landing) == :thrives { thriving(piece) } else { "takes" }
      if forecast.after.ice.tiles[landing.cell].is_knit { "{verb} and knits" } else { verb }
    }
  }
}

pub fn signed(number: Int) -> Text {
  if number < 0 { "−{-number}" } else { "+{number}" }
}

pub fn forecast_headline(forecast: Forecast) -> Text {
  if forecast.landings.all(landing => landing.fate is :already_ice(_)) { return "Already built" }
  if forecast.taking() == 0 { return "No copy would take" }
  if forecast.landings.size == 1 { return "The center is one copy" }
  taking = "{forecast.taking()} of 6 would take"
  if forecast.woken.is_empty() { taking } else { "{taking}, and wake {forecast.woken.size}" }
}

pub table what_grants(kind: wishes.Kind) -> Str {
  :bridge => "a street on thin film"
  :garden => "a garden in a rose pool"
  :spire  => "a spire in a gold pool"
}

// This has to fit one line of a phone, even with all three wishes.
pub fn wish_forecast(outcomes: [Outcome]) -> Text {
  capitalized(wish_clauses(outcomes, "grants", "loses").join(", "))
}

pub fn wish_report(outcomes: [Outcome]) -> Text {
  "You {wish_clauses(outcomes, "granted", "lost").join(", but ")}."
}

fn wish_clauses(outcomes: [Outcome], granting: Str, losing: Str) -> List<Text> {
  [(true, granting), (false, losing)].filter_map(((is_granted, verb)) => {
    wish_clause(verb, outcomes.filter(it => it.is_granted == is_granted).map(it => it.wish))
  })
}

fn wish_clause(verb: Str, wished: [wishes.Wish]) -> Text? {
  kinds = wished.map(wish => wish.kind.name)
  last = try kinds.last()
  others = kinds[..kinds.size - 1].join(", ")
  if others.is_empty() { "{verb} the {last}" } else { "{verb} the {others} and {last}" }
}

// What went wrong for a copy, in the past tense.
pub fn mishap(trouble: Trouble, ground: Ground) -> Str {
  match (trouble, ground) {
    (:spoiled, :thin) => "fell through thin film"
    (:spoiled, :dust) => "choked on dust"
    (:spoiled, :rose) => "sank in a rose pool"
    (:spoiled, _) => "wilted in a gold pool"
    (:cut_off, _) => "was cut off from the ice"
    (:no_street, _) => "had no street beside it"
    (:unbraced, _) => "couldn't bridge thin film"
  }
}

// What came of the latest placement, or what to do first.
pub fn turn_report(town: Town) -> Text {
  move = town.moves.last() else return "Set the first crystal in the middle of the bubble."
  if move.piece == :crystal {
    return "Now lay a street beside it. It will be copied six ways."
  }

  turn = town.moves.size
  fresh = town.ice.tiles.values().filter(tile => tile.froze.turn == turn)
  woken = fresh.count(tile => tile.plan.turn < turn)
  knits = fresh.count(tile => tile.is_knit)
  label = move.piece.label
  var report = "{(fresh.size - woken).with_noun(label, "{label}s")} took."
  report += setbacks_report(town, town.setbacks.filter(setback => setback.plan.turn == turn))
  if woken > 0 {
    report += " {woken.with_noun("waiting copy", "waiting copies")} froze."
  }

  if knits > 0 {
    report += " The arms knit in {knits.with_noun("place", "places")}."
  }

  report
}

fn setbacks_report(town: Town, setbacks: [Setback]) -> Text {
  if setbacks.any(setback => setback.trouble == :unbraced) {
    return " {setbacks.size} didn't. To bridge thin film, grow a second tile beside it."
  }

  match setbacks {
    [] => ""
    [only] =>
      " The {place_name(only.cell)} one {mishap(only.trouble, town.film.ground_at(only.cell))}."
    else => " {setbacks.size} didn't."
  }
}

pub table rule_for(piece: Piece) -> Str {
  :crystal => "All ice grows from the first crystal. The center is one cell, so it's never copied."
  :street  => "A street grows from any ice, and houses 1 sprite. Spires and gardens need one beside them."
  :spire   => "A spire needs a street beside it. It houses 1 sprite for each step from the center."
  :fern    => "A garden needs a street beside it. It houses 1 sprite for each side that's free of ice."
}

pub const lift_rule = "Lift takes back a tile with all its copies, as if you had never placed it."

pub fn lift_headline(prospect: lift.Prospect) -> Text {
  match prospect {
    :allowed(it) => "Lift the {it.plan.piece.label} from turn {it.plan.turn}"
    :refused(:no_ice) => "Nothing to lift"
    :refused(_) => "This can't be lifted"
  }
}

pub fn lift_refusal(refusal: lift.Refusal) -> Text {
  match refusal {
    :no_ice => "There's no ice here. To lift dew or shards, aim at a copy of that tile that froze."
    :first_crystal => "All ice grows from the first crystal, so it has to stay."
    :needed_by(later) => "Without it, no copy of the {later.piece.label} from turn {later.turn} would have taken. That tile is marked on the bubble. Lift it first."
  }
}

pub fn lift_cost(it: Lift) -> Text {
  "{change_in(it.gain, "sprite", "sprites")}, {change_in(it.star_gain, "star", "stars")}"
}

fn change_in(change: Int, one: Str, many: Str) -> Text {
  if change == 0 { return "no change in {many}" }
  "{signed(change)} {if change.abs() == 1 { one } else { many }}"
}

// Each of these has to fit one line of a phone.
pub fn lift_effects(it: Lift) -> List<Text> {
  var effects: List<Text> = ["{it.going.size.with_noun("copy", "copies")} would go"]
  for (count, verb) in [(it.thawing.size, "thaw"), (it.freezing.size, "freeze")] {
    if count > 0 {
      effects.push("{count.with_noun("other copy", "other copies")} would {verb}")
    }
  }

  effects
}

table becoming(state: wishes.State) -> Str {
  :open    => "reopens"
  :granted => "grants"
  :lost    => "loses"
}

pub fn lift_wishes(it: Lift) -> Text {
  clauses = wishes.State.all.filter_map(state => {
    wish_clause(becoming(state), it.wishes.filter(wish => wish.state_in(it.after) == state))
  })

  capitalized(clauses.join(", "))
}

pub fn lift_report(lifted: Lifted) -> Text {
  "You lifted the {lifted.move.piece.label} from turn {lifted.turn}. Undo puts it back."
}

pub fn story_of(flaw: Flaw) -> Text {
  mishaps = flaw.setbacks.map(setback => {
    "On turn {setback.plan.turn}, a {setback.plan.piece.label} {mishap(setback.trouble, flaw.ground)}."
  })

  tile = flaw.tile else return mishaps.join(" ")
  ending = if flaw.setbacks.last()?.plan == tile.plan {
    "It froze on turn {tile.froze.turn}."
  } else {
    "A {tile.plan.piece.label} filled the gap on turn {tile.froze.turn}."
  }

  "{mishaps.join(" ")} {ending}"
}

pub fn score_text(score: Score) -> Text {
  "{score.stars.with_noun("star", "stars")} and {score.sprites.with_noun("sprite", "sprites")}"
}

pub fn verdict_text(verdict: Verdict, against: Contender) -> Text {
  verb = match verdict {
    :beat => "beat"
    :tied => "tied with"
    :fell_short => "fell short of"
  }

  "You {verb} {names.name_of(against.town)}, which has {score_text(against.score)}."
}

pub fn damage_report(towns_left_out: Int) -> Text {
  if towns_left_out == 0 { return "Part of the save couldn't be read." }
  "{towns_left_out.with_noun("saved town", "saved towns")} couldn't be read."
}
