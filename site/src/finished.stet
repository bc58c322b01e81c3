// The panel beside a finished town.
import icons { Icon }
import ./building { may_replace_town }
import ./game
import ./names
import ./rules/census { Attraction }
import ./rules/film
import ./rules/flaws { Flaw }
import ./rules/record { Built }
import ./rules/wishes
import ./saving
import ./scene
import ./sharing { Sharing }
import ./stars { Stars }
import ./wish_list { WishList }
import ./words

pub view Finished() {
  live town = scene.whole_exhibit
  live sprites = census.sprites_in(@town)

  <hgroup>
    <h1>{names.name_of(scene.exhibit)}</h1>
    <p class="summary">
      "A {census.rank_for(@sprites).label} of "
      <strong>{@sprites.with_noun("sprite", "sprites")}</strong>
      " on bubble {scene.exhibit.seed}, and "
      <strong>"{flaws.perfection(@town)}% perfect"</strong>
    </p>
    <p class="awarded">
      <Stars count={wishes.stars_in(@town)} out_of={wishes.on(@town.film).size} is_worded={true}/>
      if scene.result is some(result) {
        " "
        <span class="verdict {result.verdict.name}" role="status">
          {words.verdict_text(result.verdict, result.against)}
        </span>
      }
    </p>
  </hgroup>
  <dl class="census">
    for attraction in Attraction.all {
      <div><dt>{attraction.label}</dt><dd>"{census.sprites_from(@town, attraction)}"</dd></div>
    }
  </dl>
  <Timeline/>
  <WishList town={@town} is_finished={true}/>
  <Flaws flaws={flaws.flaws_in(@town)}/>
  <div class="actions">
    <Sharing/>
    if game.is_building {
      <button class="primary" on.click={scene.go_home()}>"Back to my town"</button>
    } else {
      <button class="primary" on.click={scene.start(Random.below(film.seed_count))}>
        "Blow a new bubble"
      </button>
    }
    <button on.click={await start_against(scene.exhibit)}>"Build on this bubble"</button>
  </div>
}

fn start_against(rival: Built) {
  seen = saving.building
  if await may_replace_town() { scene.start(rival.seed, replacing: seen, rival: copy rival) }
}

view Timeline() {
  live turns = scene.exhibit.moves.size

  <div class="timeline">
    <button
      class="icon"
      aria-label={if scene.is_playing { "Pause" } else { "Watch it grow" }}
      on.click={scene.play_or_pause()}
    >
      <Icon name={if scene.is_playing { icons.pause } else { icons.play }}/>
    </button>
    <input
      type="range"
      aria-label="Turn"
      min={min(1, @turns)}
      max={@turns}
      value={scene.turn}
      on.input={scene.show_turn(value)}
    />
    <span class="turn">"Turn {scene.turn} of {@turns}"</span>
  </div>
}

view Flaws(flaws: List<Flaw>) {
  <section class="flaws">
    if flaws.is_empty() {
      <h2>"No flaws"</h2>
      <p>"Every copy took at once. The sprites find it a little uncanny."</p>
    } else {
      <h2>"The history of {flaws.size.with_noun("flaw", "flaws")}"</h2>
      <ul>
        for flaw in flaws { <li><Story flaw={flaw}/></li> }
      </ul>
    }
  </section>
}

// Pointing at a story picks out its flaw, and pressing it goes back to the turn when it happened.
view Story(flaw: Flaw) {
  fn revisit() {
    scene.show_turn(flaw.setbacks[0].plan.turn)
    scene.pick_out(flaw.cell)
    Window.scroll_into_view("bubble")
  }

  <button
    class="plain story"
    on.pointerenter={if not event.touch { scene.pick_out(flaw.cell) }}
    on.pointerleave={if not event.touch { scene.pick_out(none) }}
    on.focus={scene.pick_out(flaw.cell)}
    on.blur={scene.pick_out(none)}
    on.click={revisit()}
  >
    <i class="swatch swatch-{flaw.ground.name}"></i>
    <span>
      <strong>{words.heading_for(flaw.cell)}</strong>
      if flaw.has_healed() { <em>"healed"</em> }
      <small>{words.story_of(flaw)}</small>
    </span>
  </button>
}
