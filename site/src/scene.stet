// Which screen is up, and which town is on the bubble.
import router
import ./game
import ./play
import ./rules/film { Seed }
import ./rules/hex { Cell }
import ./rules/link
import ./rules/record { Built, Record }
import ./showcase { showcase }
import ./standings

pub type Screen = welcome | building | finished

// The showcase is already a small snowflake when the page opens.
const showcase_first_turn = 12
const time_per_turn = 320ms

// A finished town is shown from the page's address, so a reload, Back and a shared link all work.
live code = router.query("town")
live linked: Built? = if @code is some(code) { link.read(code) } else { none }
pub live is_link_broken = @code is not none and @linked is none

pub live screen: Screen = if @linked is not none {
  :finished
} else if game.is_building {
  :building
} else {
  :welcome
}

// An exhibit is a finished town, which grows again a turn at a time.
pub live exhibit = @linked else showcase
live exhibit_film = film.blow(@exhibit.seed)
pub live whole_exhibit = record.replay(@exhibit_film, @exhibit.moves)

var wanted_turn = showcase_first_turn
pub var is_playing = false
pub live turn = min(@wanted_turn, @exhibit.moves.size)
live exhibit_so_far = record.replay(@exhibit_film, @exhibit.moves[..@turn])

// The flaw that's picked out on the bubble.
pub var spotlight: Cell? = none

// How the town that's just been finished did. It lasts for as long as that town is on show.
pub var result: standings.Result? = none

pub live town = if @screen == :building { game.town } else { @exhibit_so_far }

pub fn prefers_stillness() -> Bool { Window.matches_media("(prefers-reduced-motion: reduce)") }

pub fn address_of(finished: Built) -> Href { "?town={link.code_for(finished.record())}" }

pub fn go_home() {
  if @code is not none { router.push("?") }
}

// `replacing` is the unfinished town that the player has agreed to lose.
pub fn start(seed: Seed, replacing: Record? = none, rival: Built? = none) {
  if play.start(seed, replacing, rival) { go_home() }
}

// `field` is the towns that `seen` was up against.
pub fn finish(seen: Record, field: [Record]) {
  finished = play.finish(seen)
  @result = standings.result_for(finished, field)
  router.push(address_of(finished))
}

pub fn show_turn(chosen: Int) {
  @is_playing = false
  @wanted_turn = chosen
}

pub fn play_or_pause() {
  if @turn == @exhibit.moves.size { @wanted_turn = 1 }
  @is_playing = not @is_playing
}

pub fn pick_out(cell: Cell?) { @spotlight = cell }

task open_exhibit {
  restart on @screen, @exhibit

  @spotlight = none
  if @result?.finished != @linked { @result = none }
  @is_playing = @screen != :building and not prefers_stillness()
  first_turn = if @screen == :finished { 1 } else { showcase_first_turn }
  @wanted_turn = if @is_playing { first_turn } else { @exhibit.moves.size }
}

task play_exhibit {
  run while @is_playing

  while @turn < @exhibit.moves.size {
    await sleep(time_per_turn)
    @wanted_turn = @turn + 1
  }

  @is_playing = false
}
