// A town in the album that has a move which the rules refuse is just its moves before that one.
import json
import test_tabs { BrowserTab, css, wait }
import ./player { open_save, record_of, sleethollow }
import ./rules/hex { Cell }
import ./rules/record { Record }
import ./rules/save { Saved }
import ./rules/town { Move }

with test_tabs

fn open_album(album: List<Record>, building: Record? = none) -> BrowserTab {
  tab = open_save(json.encode(Saved { building, album }))
  tab.click("Your snowflakes")
  wait(1s)
  tab
}

fn entries(tab: BrowserTab) -> List<Text> { tab.texts(css(".album :is(strong, small, .best)")) }

// The name and figures on a town's page, and any warning.
fn on_show(tab: BrowserTab) -> List<Text> { tab.texts(css(".alert, hgroup h1, .summary strong")) }

test "a town with a refused move opens as the moves before it, but a link with one doesn't" {
  set_time_limit(120s)
  var town = record_of("7-cllslk")
  town.moves.push(Move { piece: :street, cell: Cell { q: 0, r: -5 } })
  tab = open_album([town])
  expect entries(tab) == ["Flurryfell", "13 sprites, 100% perfect"]
  tab.click(css(".album a"))
  expect on_show(tab) == ["Flurryfell", "13 sprites", "100% perfect"]
  expect tab.address() == "/?town=x7ycllslkz"
  tab.visit("/?town=x7ycllslkslgz")
  expect on_show(tab)
    == ["The town in that link couldn't be read. Part of the link may be missing."]
}

// This is Lacegate, since its fourth move is refused.
fn spoiled_sleethollow() -> Record {
  var town = record_of(sleethollow)
  town.moves[3].cell = Cell { q: 0, r: -9 }
  town
}

const lacegate: List<Text> = ["Lacegate", "29 sprites, 100% perfect"]

test "a town with a refused move is the town to beat, and can be melted and brought back" {
  set_time_limit(120s)
  tab = open_album([spoiled_sleethollow()], building: record_of("7-cllslk"))
  expect entries(tab) == lacegate and tab.count(css(".alert")) == 0
  expect tab.texts(css(".to-beat")) == ["To beat: Lacegate, 0 stars and 29 sprites"]
  tab.click("Melt Lacegate")
  expect entries(tab) == [] and tab.is_visible("Lacegate has melted.")
  tab.click("Bring it back")
  expect entries(tab) == lacegate
  tab.click(css(".album a"))
  expect on_show(tab) == ["Lacegate", "29 sprites", "100% perfect"]
  expect tab.address() == "/?town=x7ycllslksljz"
}
