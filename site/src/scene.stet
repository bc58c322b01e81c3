// Which screen is up, and which town is on the bubble.
import ./game
import ./rules/film
import ./rules/record
import ./showcase { showcase }

pub type Screen = welcome | building

// The showcase is already a small snowflake when the page opens.
const showcase_first_turn = 12
const time_per_turn = 320ms

pub live screen: Screen = if game.is_building { :building } else { :welcome }

// An exhibit is a finished town, which grows again a turn at a time.
live exhibit_film = film.blow(showcase.seed)
var turns_shown = showcase_first_turn
live exhibit_so_far = record.replay(@exhibit_film, showcase.moves[..@turns_shown])

pub live town = if @screen == :building { game.town } else { @exhibit_so_far }

pub fn prefers_stillness() -> Bool { Window.matches_media("(prefers-reduced-motion: reduce)") }

task grow_exhibit {
  run while @screen != :building

  @turns_shown = if prefers_stillness() { showcase.moves.size } else { showcase_first_turn }
  while @turns_shown < showcase.moves.size {
    await sleep(time_per_turn)
    @turns_shown += 1
  }
}
