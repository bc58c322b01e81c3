// The town that's being built, and the ways in which the save's copy of it can change.
//
// Another tab can change the town while a question is up, or without this tab hearing of it. So
// each change is given `seen`, the town that the player had in front of them, and leaves any other
// alone.
import ./rules/census
import ./rules/film { Seed }
import ./rules/link
import ./rules/record { Built, Record }
import ./rules/wishes
import ./saving

pub live is_building = saving.building is not none
pub live seed: Seed = saving.building?.seed else 0
pub live rival: Built? = if saving.rival_code is some(code) { link.read(code) } else { none }
live blown = film.blow(@seed)
pub live town = record.replay(@blown, saving.building?.moves else [])
pub live sprites = census.sprites_in(@town)
pub live wished = wishes.on(@blown)
pub live stars = wishes.stars_in(@town)
pub live is_complete = not @town.can_grow()

// Gives the town other moves. Returns false if it's no longer `seen`.
pub fn change(seen: Record?, changed: Record) -> Bool {
  saving.change(it => {
    if it.building is none or it.building != seen { return false }
    it.building = copy changed
    true
  })
}

// Puts another town in its place, or none. Returns false if that would lose any town but `seen`.
pub fn replace_with(seen: Record?, next: Record?, rival: Built?) -> Bool {
  saving.change(it => {
    if it.building is not none and it.building != seen { return false }
    it.building = copy next
    it.rival = rival.map(town => link.code_for(town.record()))
    true
  })
}

// Moves `seen` to the album, and returns it.
pub fn move_to_album(seen: Record) -> Built {
  finished = seen.replay()
  saving.change(it => {
    if it.building == seen {
      it.building = none
      it.rival = none
    }

    if not it.album.any(other => finished.is_of(other)) {
      it.album.insert(0, finished.built.record())
    }
  })

  finished.built
}
