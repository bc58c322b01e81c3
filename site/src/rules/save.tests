import ./helpers { at }
import ./town { Move }
import ./film

fn town_with(seed: film.Seed) -> Record {
  Record { seed, moves: [Move { piece: :crystal, cell: at(0, 0) }] }
}

fn three_towns() -> Saved {
  Saved { building: town_with(1), album: [town_with(2), town_with(3)] }
}

// The town in progress comes first.
fn towns_in(text: Str) -> List<Record> {
  saved = read(text) else return []
  if saved.building is some(town) { [town] + saved.album } else { saved.album }
}

test "a whole save comes back with no damage" (building: Record?, album: List<Record>) {
  expect read(json.encode(Saved { building, album })) == Saved { building, album }
}

test "anything in the album that isn't a town counts as one that's left out" {
  other = each("null", "5", "[]", `{"moves": []}`, "[".repeat(1000) + "]".repeat(1000))
  text = `{"building": null , "album": [` + other + `, {"seed": 2}]}`
  expect read(text) == Saved { album: [Record { seed: 2 }], left_out: 1 }
}

test "an album that isn't a list doesn't hide the town in progress" {
  text = `{"building": {"seed": 2}, "album": 5}`
  expect read(text) == Saved { building: Record { seed: 2 }, left_out: 0 }
}

test "a damaged save with no whole town isn't read" {
  expect read(each("", "null", `}é{`, `{"building": {"se`, `{"album": [{"seed": -1}]}`)) is none
}

test "a save that's cut short anywhere keeps just the towns before the cut" {
  text = json.encode(three_towns())
  for size in 0..text.size {
    expect towns_in(text[..size])
      == towns_in(text).filter(town => text[..size].contains(json.encode(town)))
  }
}

test "a wrong character anywhere costs at most the town that it's in" {
  text = json.encode(three_towns())
  wrong = each("", "\{", "}", "[", "]", `"`, `\`, ",", "é")
  for place in 0..text.size {
    damaged = "{text[..place]}{wrong}{text[place + 1..]}"

    // A misspelt name is skipped as an unknown one, so that save opens as it always has.
    if json.try_decode<Saved>(damaged) is some(saved) {
      expect read(damaged) == saved
      continue
    }

    whole = towns_in(text).filter(town => damaged.contains(json.encode(town)))
    expect whole.size >= 2 and towns_in(damaged).filter(town => whole.has(town)) == whole
  }
}

fn with_rival() -> Text { json.encode(Saved { ..three_towns(), rival: "x1ycllslkz" }) }

test "damage to the rival costs no town, and the rival never joins the album" {
  text = with_rival()
  start = text.find_bytes(`"rival"`) else panic("the rival isn't saved")
  wrong = each("", "\{", "}", "[", "]", `"`, `\`, ",", "é")
  for place in start..text.size {
    expect towns_in("{text[..place]}{wrong}{text[place + 1..]}") == towns_in(text)
    expect towns_in(text[..place]) == towns_in(text)
  }

  other = each("5", "null", "[]", `{"seed": 1}`)
  expect towns_in(text.replace(`"x1ycllslkz"`, other)) == towns_in(text)
}

test "damage to the album doesn't cost the rival" {
  saved = read(with_rival().replace(`"seed":2`, each(`"seed":-2`, `"seed":`)))
  expect saved?.rival == "x1ycllslkz" and saved?.left_out == 1
}
