// The sentences that tell the player what the rules decided.
import ./rules/film { Ground }
import ./rules/forecast { Forecast, Landing }
import ./rules/hex { Cell }
import ./rules/pieces { Piece, Trouble }

pub fn capitalized(text: Str) -> Text {
  if text.is_empty() { "" } else { text[..1].upper_ascii() + text[1..] }
}

pub fn place_name(cell: Cell) -> Str {
  if cell == hex.center { "center" } else { cell.bearing().label }
}

pub table spoiling(ground: Ground) -> Str {
  :thin => "falls through"
  :dust => "chokes"
  :rose => "sinks"
  else  => "wilts"
}

table thriving(piece: Piece) -> Str {
  :spire => "is gilded"
  :fern  => "blooms"
  else   => "glitters"
}

pub fn trouble_text(trouble: Trouble, ground: Ground) -> Str {
  match trouble {
    :spoiled => spoiling(ground)
    :cut_off => "no ice beside it"
    :no_street => "no street beside it"
    :unbraced => "needs a brace"
  }
}

pub fn fate_text(landing: Landing, forecast: Forecast) -> Text {
  piece = forecast.move.piece
  match landing.fate {
    :already_ice(standing) => "{standing.label}"
    :fails_by(trouble) => trouble_text(trouble, landing.ground)
    :takes => {
      verb = if pieces.helps(landing.ground, piece) { thriving(piece) } else { "takes" }
      if forecast.after.ice.tiles[landing.cell].is_knit { "{verb} and knits" } else { verb }
    }
  }
}

pub fn signed(number: Int) -> Text {
  if number < 0 { "−{-number}" } else { "+{number}" }
}

pub fn forecast_headline(forecast: Forecast) -> Text {
  if forecast.landings.all(landing => landing.fate is :already_ice(_)) { return "Already built" }
  if forecast.taking() == 0 { return "No copy would take" }
  if forecast.landings.size == 1 { return "The center is one copy" }
  taking = "{forecast.taking()} of 6 would take"
  if forecast.woken.is_empty() { taking } else { "{taking}, and wake {forecast.woken.size}" }
}
