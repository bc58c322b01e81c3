import json
import test_tabs { BrowserTab, becomes_true, css, role, wait }
import ./player {
  badge_at, bare_bubble, bubble, build_spokes, choose, click_cell, color_of, finish_early,
  is_street, open_page, sprites, to_beat_line,
}
import ./rules/link
import ./rules/towns { lone_crystal, rimecombe, silverholt, sleethollow }
import ./showcase { showcase }

with test_tabs

// This is five streets along the spokes of bubble 7, and then a spire on each tip.
const short_town = "/?town=x7ycllslksljslislhslgtlfz"

test "finishing early asks first, and then shows the town's figures and flaws" {
  set_time_limit(120s)
  tab = open_page(bare_bubble)
  expect tab.is_disabled("Finish")
  build_spokes(tab, 5)
  choose(tab, "Spire")
  click_cell(tab, 0, -6)
  tab.click("Finish")
  expect tab.is_visible("Finish with 20 tiles left?")
  tab.click("Keep building")
  finish_early(tab)
  expect tab.address() == short_town

  // Two of the six spires are lost, so 35 of the 37 copies took. One street is on dust.
  expect tab.texts(css(".summary")) == ["A hamlet of 93 sprites on bubble 7, and 94% perfect"]
  expect tab.texts(css(".census dd")) == ["1", "30", "24", "0", "4", "34", "0"]
  expect tab.texts(css(".story strong")) == ["North, 6 steps out", "South, 6 steps out"]
  expect tab.texts(css(".story small"))
    == ["On turn 7, a spire fell through thin film.", "On turn 7, a spire sank in a rose pool."]
  tab.back()
  expect tab.is_visible("Blow a bubble")
}

test "the last tile leaves nothing to place, and the town is finished without a question" {
  tab = open_page("\{\"building\": {json.encode(showcase.record())}}")
  choose(tab, "Fern garden")
  click_cell(tab, 1, -6)
  expect tab.has_text(role(:status), "There's nothing left to place.")
  before = sprites(tab)
  click_cell(tab, -1, -5)
  expect sprites(tab) == before
  tab.click("Finish")
  expect tab.is_visible("Turn 27 of 27")
}

test "a finished town grows again, and can be paused or wound back" {
  tab = open_page(address: short_town, is_moving: true)
  expect tab.is_visible("Turn 1 of 7")
  wait(1s)
  tab.click("Pause")
  wait(1s)
  expect tab.is_visible("Turn 4 of 7")
  expect tab.name_of(bubble) == "A snowflake of 19 tiles on a soap bubble"
  tab.type("Turn", "7")
  tab.click("Watch it grow")
  expect tab.is_visible("Turn 1 of 7")
  wait(3s)
  expect tab.is_visible("Turn 7 of 7") and tab.is_visible("Watch it grow")
}

test "a flaw's story picks it out on the bubble, and goes back to its turn" {
  tab = open_page(address: short_town)
  tab.type("Turn", "6")
  wait(1s)
  expect is_street(tab, 0, -5) and is_street(tab, 0, 5)
  tab.hover(css(".story", showing: "North"))
  wait(1s)
  expect color_of(tab, 0, -5).b > color_of(tab, 0, 5).b + 50
  tab.click(css(".story", showing: "North"))
  expect tab.is_visible("Turn 7 of 7")
}

fn figures_and_wishes(tab: BrowserTab) -> List<Text> {
  tab.texts(css(".summary strong:first-child, hgroup .stars, .wishes .state"))
}

test "a finished town has its stars, and tells what came of each wish" {
  set_time_limit(120s)
  tab = open_page(address: "/?town={sleethollow}")
  expect figures_and_wishes(tab)
    == ["707 sprites", "1 star", "granted on turn 12", "lost on turn 8", "lost on turn 9"]
  expect tab.texts(css(".wishes strong")) == ["Bridge", "Blooming garden", "Gilded spire"]
  expect tab.count(css(".stars i")) == 3 and tab.count(css(".stars .earned")) == 1
  tab.visit("/?town={rimecombe}")
  expect figures_and_wishes(tab)
    == ["481 sprites", "1 star", "granted on turn 18", "left open", "lost on turn 25"]
}

test "the marks follow the timeline, and the stars and the list stay those of the whole town" {
  set_time_limit(120s)
  tab = open_page(address: "/?town={silverholt}")
  for (turn, spire) in [("27", "full star"), ("10", "hollow star"), ("11", "full star")] {
    tab.type("Turn", turn)
    expect [badge_at(tab, 0, -6), badge_at(tab, 7, -7), badge_at(tab, 0, 8)]
      == ["full star", "full star", spire]
    expect figures_and_wishes(tab)
      == ["741 sprites", "3 stars", "granted on turn 9", "granted on turn 8", "granted on turn 11"]
  }
}

test "each of Rimecombe's flaws has a heading of its own" {
  headings = open_page(address: "/?town={rimecombe}").texts(css(".story strong"))
  expect headings.size == 15 and Set.of(headings).size == 15
  expect headings.count(heading => heading.starts_with("Northwest, 5 steps out")) == 3
}

test "a friend's link leaves the town that's being built alone" {
  set_time_limit(120s)
  tab = open_page(bare_bubble)
  build_spokes(tab, 1)
  tab.visit("/?town={link.code_for(showcase.record())}")
  tab.press("ctrl+z")
  tab.click("Build on this bubble")
  tab.click("Keep it")
  tab.click("Back to my town")
  expect sprites(tab) == "13 sprites"
  tab.back()
  tab.click("Build on this bubble")
  tab.click("Pop it")
  expect tab.texts(css("h1")) == ["Bubble 840"] and sprites(tab) == "0 sprites"
}

test "a broken link says so, until a bubble is blown" {
  tab = open_page(address: "/?town=7-cllsl")
  expect tab.has_text(role(:alert), "couldn't be read")
  tab.click("Blow a bubble")
  expect tab.count(css(".alert")) == 0 and sprites(tab) == "0 sprites"
}

test "a link can hold a town of just the first crystal" {
  tab = open_page(address: "/?town={lone_crystal}", is_moving: true)
  wait(1s)
  expect tab.texts(css(".summary")) == ["A camp of 1 sprite on bubble 7, and 100% perfect"]
  expect tab.is_visible("Turn 1 of 1") and tab.is_visible("No flaws")
}

test "a link can hold a bare bubble, which has no turns to watch, and can be the town to beat" {
  tab = open_page(address: "/?town=x7yz")
  expect tab.texts(css("h1, .summary"))
    == ["Silverhollow", "A camp of 0 sprites on bubble 7, and 100% perfect"]
  expect tab.is_visible("Turn 0 of 0") and tab.is_visible("No flaws")
  expect tab.count(css(".alert")) == 0
  tab.click("Watch it grow")
  wait(1s)
  expect tab.is_visible("Turn 0 of 0")
  tab.click("Build on this bubble")
  expect to_beat_line(tab) == "To beat: Silverhollow, 0 stars and 0 sprites"
}

test "the picture and the link are of the whole town, even while it's wound back" {
  set_time_limit(120s)
  tab = open_page(address: short_town)
  name = tab.texts(css("h1"))[0]
  tab.click("Save a picture")
  expect becomes_true(10s, () => tab.downloads().size == 1)
  tab.type("Turn", "2")
  tab.click("Save a picture")
  expect becomes_true(10s, () => tab.downloads().size == 2)
  picture = tab.downloads()[1]
  expect picture.name == "{name.lower_ascii()}.png" and picture.body == tab.downloads()[0].body
  expect picture.body.be32(16) == 1600 and picture.body.be32(20) == 1860

  tab.click("Copy a link")
  expect tab.copied() is some(copied)
    and copied.starts_with("http")
    and copied.ends_with(short_town)
}
