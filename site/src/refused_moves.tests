// A saved town that has a move which the rules refuse is just its moves before that one.
import json
import random
import test_tabs { BrowserTab, css, wait }
import ./player {
  click_cell, open_page, save_of, saved_text, sprites, stars, tiles_left, to_beat_line,
}
import ./rules/hex { Cell }
import ./rules/pieces { Piece }
import ./rules/record { Record }
import ./rules/save { Saved }
import ./rules/town { Move }
import ./rules/towns { driftmere, one_street, record_of, sleethollow, two_streets }

with test_tabs

// This waits for the album's towns to be scored.
fn look_in_album(tab: BrowserTab) {
  tab.click("Your snowflakes")
  wait(1s)
}

fn entries(tab: BrowserTab) -> List<Text> { tab.texts(css(".album :is(strong, small, .best)")) }

// The name and figures on a town's page, and any warning.
fn on_show(tab: BrowserTab) -> List<Text> { tab.texts(css(".alert, hgroup h1, .summary strong")) }

test "a town with a refused move opens as the moves before it, but a link with one doesn't" {
  set_time_limit(120s)
  var town = record_of(one_street)
  town.moves.push(Move { piece: :street, cell: Cell { q: 0, r: -5 } })
  tab = open_page(json.encode(Saved { album: [town] }))
  look_in_album(tab)
  expect entries(tab) == ["Flurryfell", "13 sprites, 100% perfect"]
  tab.click(css(".album a"))
  expect on_show(tab) == ["Flurryfell", "13 sprites", "100% perfect"]
  expect tab.address() == "/?town=x7ycllslkz"
  tab.visit("/?town=x7ycllslkslgz")
  expect on_show(tab)
    == ["The town in that link couldn't be read. Part of the link may be missing."]
}

// This is Lacegate, since its fourth move is refused.
fn spoiled_sleethollow() -> Record {
  var town = record_of(sleethollow)
  town.moves[3].cell = Cell { q: 0, r: -9 }
  town
}

const lacegate: List<Text> = ["Lacegate", "29 sprites, 100% perfect"]

test "a town with a refused move is the town to beat, and can be melted and brought back" {
  set_time_limit(120s)
  tab = open_page(json.encode(Saved {
    building: record_of(one_street),
    album: [spoiled_sleethollow()],
  }))

  look_in_album(tab)
  expect entries(tab) == lacegate and tab.count(css(".alert")) == 0
  expect to_beat_line(tab) == "To beat: Lacegate, 0 stars and 29 sprites"
  tab.click("Melt Lacegate")
  expect entries(tab) == [] and tab.is_visible("Lacegate has melted.")
  tab.click("Bring it back")
  expect entries(tab) == lacegate
  tab.click(css(".album a"))
  expect on_show(tab) == ["Lacegate", "29 sprites", "100% perfect"]
  expect tab.address() == "/?town=x7ycllslksljz"
}

// Adds a move that the rules refuse next, and then some that they might have accepted.
fn with_refused_move(town: Record, edit rng: random.Rng) -> Record {
  built = town.replay().town
  cells = hex.all_cells()
  loop {
    move = Move { piece: Piece.all[rng.below(Piece.all.size)], cell: cells[rng.below(cells.size)] }
    if built.refusal_of(move) is none { continue }
    rest = record_of(sleethollow).moves[town.moves.size..]
    return Record { ..town, moves: town.moves + [move] + rest[..rng.below(rest.size + 1)] }
  }
}

// Opens each town, which has to be as the album gave it, and returns all that the page said.
fn tour(tab: BrowserTab) -> List<Text> {
  var said = entries(tab) + tab.texts(css(".to-beat, .alert"))
  for row in 1..=tab.count(css(".album li")) {
    given = tab.texts(css(".album li:nth-child({row}) :is(strong, small)")).join(", ")
    stars = tab.name_of(css(".album li:nth-child({row}) .stars"))
    tab.click(css(".album li:nth-child({row}) a"))
    expect on_show(tab).join(", ") == given and tab.name_of(css("hgroup .stars")) == stars
    said.push(tab.address())
    look_in_album(tab)
  }

  said
}

// Few lengths are used, so that two records are often the same town. One has no moves at all.
test "every town in an album opens, and refused moves change nothing that the page says" {
  set_time_limit(120s)
  var rng = random.new(each(0..4)), clean = List<Record>(), spoiled = List<Record>()
  for _ in 0..6 {
    moves = record_of(sleethollow).moves[..[0, 3, 3, 27][rng.below(4)]]
    town = Record { seed: [7, 7, 14][rng.below(3)], moves }
    if not clean.has(town) { clean.push(town) }
    spoiled.push(if rng.below(4) == 0 { town } else { with_refused_move(town, edit rng) })
  }

  [expected, found] = [clean, spoiled].map(album => {
    tab = open_page(json.encode(Saved { building: record_of(two_streets), album }))
    look_in_album(tab)
    var said = tour(tab)
    tab.press_in(css(".album li:first-child button"), "enter")
    said += entries(tab)
    tab.press_in("Bring it back", "enter")
    said += entries(tab)

    // The town in progress may be one of the album's.
    for button in ["Close", "Back to my town", "Finish", "Finish now", "Your snowflakes"] {
      tab.press_in(button, "enter")
    }

    wait(1s)
    said += tab.texts(css(".verdict")) + entries(tab)
    tab.close()
    said
  }) else panic("there are two albums")

  expect found == expected
}

// Its street at (0, -3) is at (0, -9), so it builds Lacegate, which the album has too.
fn spoiled_driftmere_in_progress() -> Text {
  save_of(building: driftmere, album: [two_streets]).replace_first(`"r":-3`, `"r":-9`)
}

test "a town in progress with a refused move is finished as the moves before it" {
  set_time_limit(120s)
  tab = open_page(spoiled_driftmere_in_progress())
  expect sprites(tab) == "29 sprites" and tab.count(css(".alert")) == 0
  expect to_beat_line(tab) == "To beat: Lacegate, 0 stars and 29 sprites"
  tab.click("Finish")
  expect tab.is_visible("Finish with 24 tiles left?")
  tab.click("Finish now")
  expect tab.texts(css("h1")) == ["Lacegate"] and tab.address() == "/?town=x7ycllslksljz"
  expect tab.texts(css(".verdict")) == ["You tied with Lacegate, which has 0 stars and 29 sprites."]
  look_in_album(tab)
  expect entries(tab) == lacegate and saved_text(tab).count("seed") == 1
}

test "Undo, Redo and a placement go on from the moves before the refused one" {
  set_time_limit(120s)
  tab = open_page(spoiled_driftmere_in_progress())
  tab.click("Undo")
  expect sprites(tab) == "13 sprites"
  tab.click("Redo")
  expect sprites(tab) == "29 sprites" and tab.is_disabled("Redo")
  click_cell(tab, 0, -3)
  expect sprites(tab) == "41 sprites" and tiles_left(tab)[0] == "12 left"
  tab.reload()
  expect sprites(tab) == "41 sprites" and tiles_left(tab)[0] == "12 left"
}
