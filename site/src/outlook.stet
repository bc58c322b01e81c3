// Lists what would become of each copy of the tile that's being aimed, or what a lift would do.
import ./game
import ./hand
import ./rules/forecast { Forecast, Landing }
import ./rules/lift { Prospect }
import ./words

pub view Outlook() {
  <section class="outlook" aria-label="Where the copies land" aria-live="polite">
    if hand.forecast is some(forecast) {
      <h2>
        <span>{words.forecast_headline(forecast)}</span>
        if forecast.taking() > 0 { <span class="gain">{words.signed(forecast.gain)}</span> }
      </h2>
      <ul>
        for i, landing in forecast.landings key i {
          <Copy landing={landing} forecast={forecast}/>
        }
      </ul>
      <p class="omen" class.grants={forecast.outcomes.all(outcome => outcome.is_granted)}>
        {words.wish_forecast(forecast.outcomes)}
      </p>
    } else if hand.prospect is some(prospect) {
      <Lifting prospect={prospect}/>
    } else if hand.is_lifting {
      <p class="idle">
        "Point at a street, spire or garden, or tap one, to see what lifting it would do."
      </p>
    } else if game.is_complete {
      <p class="idle">"Finish the town to learn its name, and the history of its flaws."</p>
    } else {
      <p class="idle">
        "Point at a cell, or tap one, to see the ground that each copy would land on."
      </p>
    }
  </section>
}

view Lifting(prospect: Prospect) {
  <h2>{words.lift_headline(prospect)}</h2>
  match prospect {
    :allowed(it) => <div class="lifting">
      <p class="cost">{words.lift_cost(it)}</p>
      for effect in words.lift_effects(it) { <p>{effect}</p> }
      if not it.wishes.is_empty() { <p class="wished-for">{words.lift_wishes(it)}</p> }
    </div>
    :refused(refusal) => <p class="refusal">{words.lift_refusal(refusal)}</p>
  }
}

view Copy(landing: Landing, forecast: Forecast) {
  <li class="copy {forecast.tone_of(landing).name}">
    <span class="place">{words.capitalized(words.place_name(landing.cell))}</span>
    <span class="ground">
      <i class="swatch swatch-{landing.ground.name}"></i>{landing.ground.title}
    </span>
    <span class="fate">{words.fate_text(landing, forecast)}</span>
    <span class="sprites">
      match landing.fate {
        :takes => "+{landing.sprites}"
        :already_ice(_) => "{landing.sprites}"
        :fails_by(_) => ""
      }
    </span>
  </li>
}
