// The panel beside a town that's being built.
import icons { Icon }
import widgets/dialog
import ./game
import ./hand
import ./legend { Legend }
import ./names
import ./outlook { Outlook }
import ./play
import ./population { Population }
import ./rules/pieces { Piece }
import ./rules/wishes
import ./saving
import ./scene
import ./standings
import ./tray { Tray }
import ./undoing
import ./wish_list { WishList }
import ./words

pub view Building() {
  live outcomes = wishes.settled_on_latest_turn(game.town)

  <div class="building">
    <header>
      <h1>"Bubble {game.seed}"</h1>
      if standings.to_beat is some(best) {
        <p class="to-beat">
          "To beat: " <strong>{names.name_of(best.town)}</strong> ", {words.score_text(best.score)}"
        </p>
      }
    </header>
    <Population sprites={game.sprites} stars={game.stars} wishes={game.wished.size}/>
    <p class="report" role="status">
      <span>
        if undoing.latest_lift is some(lifted) {
          {words.lift_report(lifted)}
        } else {
          if not @outcomes.is_empty() {
            <strong class.grants={@outcomes.any(outcome => outcome.is_granted)}>
              "{words.wish_report(@outcomes)} "
            </strong>
          }
          {words.turn_report(game.town)}
        }
        if game.is_complete { " There's nothing left to place." }
      </span>
    </p>
    <Tray/>
    <Buttons/>
    <Outlook/>
    <section class="goals">
      <h2>"The sprites' wishes"</h2>
      <WishList town={game.town}/>
    </section>
    <footer><Legend/></footer>
  </div>
}

view Buttons() {
  <div class="row buttons">
    <div class="steps">
      <button
        aria-pressed={hand.is_lifting}
        disabled={game.town.moves.is_empty()}
        on.click={hand.toggle_lift()}
      >
        <Icon name={icons.arrow_up_from_line}/>
        "Lift"
      </button>
      <button disabled={game.town.moves.is_empty()} on.click={undoing.undo()}>
        <Icon name={icons.undo_2}/>
        "Undo"
      </button>
      <button disabled={not undoing.can_redo} on.click={undoing.redo()}>
        <Icon name={icons.redo_2}/>
        "Redo"
      </button>
    </div>
    <div class="endings">
      <button
        class.primary={game.is_complete}
        disabled={game.town.moves.size <= 1}
        on.click={await finish()}
      >
        <Icon name={icons.snowflake}/>
        "Finish"
      </button>
      <button class="ghost" on.click={await pop()}>"Pop the bubble"</button>
    </div>
  </div>
}

fn finish() {
  seen = saving.building else return
  seen_field = standings.field
  left = Piece.all.sum(piece => game.town.left_of(piece))
  is_sure = game.is_complete
    or await dialog.confirm(
      "Finish with {left.with_noun("tile", "tiles")} left?",
      detail: "A finished town is frozen solid, and can't be changed.",
      accept: "Finish now",
      decline: "Keep building",
    )
  if not is_sure { return }

  // While the question was up, another tab may have changed the album, or ended this town.
  scene.finish(seen, if saving.building == seen { standings.field } else { seen_field })
}

fn pop() {
  seen = saving.building
  if await may_replace_town() { play.pop(seen) }
}

// Asks before anything that would lose a town that isn't finished.
pub fn may_replace_town() -> Bool {
  if game.town.moves.size <= 1 { return true }
  await dialog.confirm(
    "Pop the bubble that you're building on?",
    detail: "Its town of {game.sprites} sprites isn't finished, and will be lost.",
    accept: "Pop it",
    decline: "Keep it",
    is_destructive: true,
  )
}
