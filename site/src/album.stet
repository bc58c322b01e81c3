// The player's finished towns.
import icons { Icon }
import widgets/dialog
import widgets/toasts
import ./art/lens
import ./melting
import ./names
import ./rules/census
import ./rules/flaws
import ./rules/hex { Cell }
import ./rules/link
import ./rules/record { Record }
import ./rules/town { Town }
import ./rules/wishes
import ./saving
import ./scene
import ./standings
import ./stars { Stars }

pub view Album(on.close) {
  live listing = standings.album_listing()

  <dialog.Dialog aria-label="Your snowflakes" class="album" on.close={on.close()}>
    <header>
      <h2>"Your snowflakes"</h2>
      <button class="ghost icon" aria-label="Close" on.click={on.close()}>
        <Icon name={icons.x}/>
      </button>
    </header>
    if saving.album.is_empty() {
      <p class="muted">"Each town that you finish is kept here, in this browser."</p>
    }
    <ul tabindex="-1">
      for saved in @listing.towns key link.code_for(saved) {
        <Entry saved={saved} is_best={@listing.is_best(saved)} on.open={on.close()}/>
      }
    </ul>
  </dialog.Dialog>
}

view Entry(saved: Record, is_best: Bool, on.open) {
  live replay = saved.replay()
  live name = names.name_of(@replay.built)
  live half = lens.picture_size / 2.0
  town = @replay.town

  <li>
    <a href={scene.address_of(@replay.built)} on.click={on.open()}>
      <svg viewBox="{-@half} {-@half} {lens.picture_size} {lens.picture_size}" aria-hidden="true">
        <circle r={lens.bubble_radius}/>
        <path d={skeleton(town)}/>
      </svg>
      <strong>{@name}</strong>
      <Stars count={wishes.stars_in(town)} out_of={wishes.on(town.film).size}/>
      <small>
        "{census.sprites_in(town).with_noun("sprite", "sprites")}, {flaws.perfection(town)}% perfect"
      </small>
      if is_best { <span class="best">"Best on bubble {saved.seed}"</span> }
    </a>
    <button class="ghost icon small" aria-label="Melt {@name}" on.click={melt(saved, @name)}>
      <Icon name={icons.trash_2}/>
    </button>
  </li>
}

action melt(saved: Record, name: Text) {
  overlap if running

  if not saving.album.has(saved) { return }
  melting.melt(saved)
  if await toasts.show_with_button("{name} has melted.", "Bring it back") {
    melting.bring_back(saved)
  }
}

// An SVG path with a line from each tile to the one that it grew from, and to any that it knits.
fn skeleton(town: Town) -> Text {
  var path = ""
  for cell, tile in town.ice.tiles {
    joined: List<Cell> = if tile.is_knit { town.ice.icy_neighbors(cell) } else { [tile.parent] }
    for other in joined { path += "M{coordinates(other)}L{coordinates(cell)}" }
  }

  path
}

fn coordinates(cell: Cell) -> Text {
  point = lens.point_of(cell)
  "{point.x.to_fixed(0)} {point.y.to_fixed(0)}"
}
