// The sprites name each town when it's finished. The same town always gets the same name.
import ./rules/record { Built }

const beginnings = [
  "Rime", "Hoar", "Glimmer", "Sleet", "Thaw", "Flurry", "Shiver", "Silver", "Winter", "Frost",
  "Lace", "Glass", "Drift",
]

const endings = [
  "wick", "holt", "mere", "haven", "stead", "fell", "combe", "hollow", "bridge", "minster", "gate",
]

pub fn name_of(town: Built) -> Text {
  var number: Int = town.seed
  for move in town.moves {
    number = (number * 31 + move.cell.q * 23 + move.cell.r).floor_mod(1_000_003)
  }

  beginnings[number % beginnings.size] + endings[number % endings.size]
}
