// Which screen is up, and which town is on the bubble.
import ./game
import ./rules/film
import ./rules/record
import ./showcase { showcase }

pub type Screen = welcome | building

pub live screen: Screen = if game.is_building { :building } else { :welcome }

live exhibit = record.replay(film.blow(showcase.seed), showcase.moves)

pub live town = if @screen == :building { game.town } else { @exhibit }
