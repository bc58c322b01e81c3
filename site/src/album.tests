import random
import test_tabs { BrowserTab, css }
import ./names
import ./player {
  bare_bubble, build_spokes, captions_in_album, finish_early, names_in_album, open_page, put_save,
  save_of,
}
import ./rules/hex { Coordinate }
import ./rules/towns { built_from, one_street, rimecombe, silverholt, two_streets }

with test_tabs

fn build_and_finish(tab: BrowserTab, length: Coordinate) {
  build_spokes(tab, length)
  finish_early(tab)
}

test "the album keeps each finished town once, newest first, and opens it" {
  set_time_limit(120s)
  tab = open_page(bare_bubble)
  tab.click("Your snowflakes")
  expect tab.is_visible("Each town that you finish is kept here, in this browser.")
  tab.press("escape")
  build_and_finish(tab, 1)
  for _ in 0..2 {
    tab.click("Build on this bubble")
    build_and_finish(tab, 2)
  }

  tab.reload()
  tab.click("Your snowflakes")
  expect captions_in_album(tab) == ["29 sprites, 100% perfect", "13 sprites, 100% perfect"]
  lines = tab.attribute(css(".album li:last-child a > svg path"), "d") else ""
  expect lines.bytes.count(letter => letter == 'L') == 7 and lines.contains("M0 0L0 -50")
  tab.click(css(".album a", showing: "13 sprites"))
  expect tab.count(css(".album")) == 0 and tab.is_visible("No flaws")
  expect tab.texts(css(".summary")) == ["A camp of 13 sprites on bubble 7, and 100% perfect"]
}

test "a town that's melted by mistake can be brought back to its place" {
  set_time_limit(120s)
  tab = open_page(bare_bubble)
  build_and_finish(tab, 1)
  name = tab.texts(css("h1"))[0]
  tab.click("Build on this bubble")
  build_and_finish(tab, 2)
  tab.click("Your snowflakes")
  tab.click("Melt {name}")
  expect captions_in_album(tab) == ["29 sprites, 100% perfect"]
  tab.click("Bring it back")
  expect captions_in_album(tab) == ["29 sprites, 100% perfect", "13 sprites, 100% perfect"]
}

// These use the keyboard, since a pile of toasts can cover the album.
fn melt_named(tab: BrowserTab, name: Str) { tab.press_in("Melt {name}", "enter") }

fn bring_back(tab: BrowserTab, name: Str) {
  toasts = tab.texts(css("[data-kind]"))
  row = toasts.find_where(text => text.starts_with(name)) else panic("{name} has no toast")
  tab.press_in(css("[data-kind]:nth-child({row + 1}) button", text: "Bring it back"), "enter")
}

test "two towns that are melted and brought back don't change places" {
  tab = open_page(save_of(album: [one_street, two_streets, "7-cllslksljsli"]))
  tab.click("Your snowflakes")
  for name in ["Flurryfell", "Lacegate"] { melt_named(tab, name) }
  for name in ["Flurryfell", "Lacegate"] { bring_back(tab, name) }
  expect names_in_album(tab) == ["Flurryfell", "Lacegate", "Lacebridge"]
}

test "a melted town that's been finished again since isn't brought back a second time" {
  set_time_limit(120s)
  tab = open_page(save_of(building: one_street, album: ["8-cllslk", one_street, "9-cllslk"]))
  tab.click("Your snowflakes")
  expect names_in_album(tab) == ["Thawminster", "Flurryfell", "Sleetmere"]
  melt_named(tab, "Flurryfell")
  tab.press_in("Close", "enter")
  finish_early(tab)
  expect tab.texts(css("h1")) == ["Flurryfell"] and tab.count(css(".verdict")) == 0
  bring_back(tab, "Flurryfell")
  tab.click("Your snowflakes")
  expect names_in_album(tab) == ["Flurryfell", "Thawminster", "Sleetmere"]
}

test "the album stays newest first as towns are melted, brought back and finished elsewhere" {
  set_time_limit(120s)
  var rng = random.new(each(0..3))
  var codes = List.filled_by(4, seed => "{seed}-cllslk"), melted = List<Text>()
  tab = open_page(save_of(album: codes))
  tab.click("Your snowflakes")
  for _ in 0..24 {
    code = copy codes[rng.below(codes.size)]
    if rng.below(8) == 0 {
      codes.insert(0, "{codes.size}-cllslk")
      put_save(tab, save_of(album: codes.filter(other => not melted.has(other))))
    } else if melted.has(code) {
      bring_back(tab, names.name_of(built_from(code)))
      melted.retain(other => other != code)
    } else {
      melt_named(tab, names.name_of(built_from(code)))
      melted.push(code)
    }

    expect names_in_album(tab)
      == codes.filter(other => not melted.has(other)).map(other => names.name_of(built_from(other)))
  }
}

test "each town in the album shows its stars" {
  tab = open_page(save_of(album: [silverholt, rimecombe, one_street]))
  tab.click("Your snowflakes")
  expect [1, 2, 3].map(n => tab.name_of(css(".album li:nth-child({n}) .stars")))
    == ["3 stars", "1 star", "0 stars"]
  expect tab.count(css(".album .earned")) == 4
}
