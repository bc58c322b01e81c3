import test_tabs { BrowserTab, css, wait }
import ./names
import ./player {
  build_spokes, choose, click_cell, finish_early, names_in_album, open_page, put_save, save_of,
  saved_text, sprites, to_beat_line,
}
import ./rules/towns {
  braced_bridge, built_from, driftmere, lone_crystal, one_street, record_of, rimecombe, silverholt,
  sleethollow, two_streets,
}

with test_tabs

const beat_sleethollow = "To beat: Sleethollow, 1 star and 707 sprites"

// Starts a town from a link's page.
fn challenge(code: Str, album: [Text] = []) -> BrowserTab {
  tab = open_page(save_of(album: album), address: "/?town={code}")
  tab.click("Build on this bubble")
  tab
}

fn melt(tab: BrowserTab, name: Str) {
  tab.click("Your snowflakes")
  tab.press_in("Melt {name}", "enter")
  tab.press_in("Close", "enter")
}

test "the rival outlasts Undo and a reload, shows in a second tab, and isn't in the album" {
  set_time_limit(120s)
  tab = challenge(sleethollow)
  expect to_beat_line(tab) == beat_sleethollow and tab.address() == "/"
  build_spokes(tab, 1)
  for _ in 0..2 { tab.click("Undo") }
  tab.reload()
  second = open_page()
  expect to_beat_line(tab) == beat_sleethollow and to_beat_line(second) == beat_sleethollow
  second.click("Your snowflakes")
  expect second.is_visible("Each town that you finish is kept here, in this browser.")
}

test "the rival ends when its town is popped, finished or replaced" {
  set_time_limit(120s)
  tab = challenge(sleethollow)
  tab.click("Pop the bubble")
  expect not saved_text(tab).contains("rival")

  tab.visit("/?town={silverholt}")
  tab.click("Build on this bubble")
  tab.visit("/?town={sleethollow}")
  expect saved_text(tab).contains(silverholt)
  tab.click("Build on this bubble")
  expect to_beat_line(tab) == beat_sleethollow

  build_spokes(tab, 1)
  finish_early(tab)
  expect not saved_text(tab).contains("rival")
}

test "a town that's kept keeps its rival, whether the player or another tab keeps it" {
  set_time_limit(120s)
  tab = challenge(sleethollow)
  build_spokes(tab, 1)
  second = open_page(address: "/?town={silverholt}")
  second.click("Build on this bubble")
  second.click("Keep it")
  second.click("Build on this bubble")
  build_spokes(tab, 2)
  second.click("Pop it")
  tab.reload()
  expect sprites(tab) == "29 sprites" and to_beat_line(tab) == beat_sleethollow
}

test "the town to beat is the best of the rival and the album as it is now" {
  set_time_limit(120s)
  tab = challenge(sleethollow, album: [rimecombe, driftmere, silverholt])
  expect to_beat_line(tab) == "To beat: Silverholt, 3 stars and 741 sprites"
  melt(tab, "Silverholt")
  expect to_beat_line(tab) == "To beat: Driftmere, 3 stars and 180 sprites"
  second = open_page()
  melt(second, "Driftmere")
  expect to_beat_line(tab) == beat_sleethollow
}

fn make_moves(tab: BrowserTab, code: Str) {
  for move in record_of(code).moves {
    if move.piece != :crystal { choose(tab, move.piece.title) }
    click_cell(tab, move.cell.q, move.cell.r)
  }
}

fn outcome(tab: BrowserTab) -> List<Text> {
  tab.texts(css(".summary strong:first-child, hgroup .stars, .verdict"))
}

test "three stars beat more sprites, and the next bubble has no town to beat" {
  set_time_limit(120s)
  tab = challenge(sleethollow)
  make_moves(tab, driftmere)
  finish_early(tab)
  expect outcome(tab)
    == ["180 sprites", "3 stars", "You beat Sleethollow, which has 1 star and 707 sprites."]
  tab.click("Copy a link")
  expect tab.copied() is some(copied) and copied.ends_with("/?town={driftmere}")
  tab.click("Your snowflakes")
  expect names_in_album(tab) == ["Driftmere"] and marked(tab) == []
  tab.press_in("Close", "enter")
  tab.press_in("Blow a new bubble", "enter")
  expect sprites(tab) == "0 sprites" and to_beat_line(tab) == ""
}

test "a town ties with its own copy in the album" {
  set_time_limit(120s)
  tab = challenge(sleethollow, album: [silverholt, driftmere])
  expect to_beat_line(tab) == "To beat: Silverholt, 3 stars and 741 sprites"
  melt(tab, "Silverholt")
  make_moves(tab, driftmere)
  finish_early(tab)
  expect outcome(tab)[2] == "You tied with Driftmere, which has 3 stars and 180 sprites."
}

test "a town falls short by its sprites, and that's only said until the player moves on" {
  set_time_limit(120s)
  tab = challenge(sleethollow, album: [silverholt, driftmere])
  for name in ["Silverholt", "Driftmere"] { melt(tab, name) }
  make_moves(tab, braced_bridge)
  finish_early(tab)
  expect outcome(tab)
    == ["95 sprites", "1 star", "You fell short of Sleethollow, which has 1 star and 707 sprites."]
  tab.back()
  tab.forward()
  expect tab.is_visible("95 sprites") and tab.count(css(".verdict")) == 0
}

test "a town with none to beat isn't compared with itself" {
  tab = open_page(save_of(building: driftmere, album: [rimecombe]))
  finish_early(tab)
  expect outcome(tab) == ["180 sprites", "3 stars"]
}

test "the verdict follows another tab's melting, but not its finishing of the same town" {
  set_time_limit(120s)
  (meanwhile, verdict) = each(
    (save_of(building: driftmere, album: [sleethollow]), "You beat Sleethollow"),
    (save_of(album: [driftmere, silverholt, sleethollow]), "You fell short of Silverholt"),
  )

  tab = open_page(save_of(building: driftmere, album: [silverholt, sleethollow]))
  tab.click("Finish")
  put_save(tab, meanwhile)
  tab.click("Finish now")
  expect tab.has_text(css(".verdict"), verdict)
}

fn marked(tab: BrowserTab) -> List<Text> {
  tab.texts(css(".album a:has(.best) :is(strong, .best)"))
}

test "the album marks the best town on each bubble that has two or more" {
  set_time_limit(120s)
  tab = open_page(save_of(album: [
    driftmere,
    "14-cll",
    "9-cllslk",
    silverholt,
    rimecombe,
    sleethollow,
  ]))
  tab.click("Your snowflakes")
  wait(1s)
  expect marked(tab) == ["Silverholt", "Best on bubble 7", "Rimecombe", "Best on bubble 14"]
  for name in ["Silverholt", "Rimecombe"] { tab.press_in("Melt {name}", "enter") }
  expect marked(tab) == ["Driftmere", "Best on bubble 7"]
}

// These are the same snowflake, aimed at different copies, so they tie but have different names.
const twins: List<Text> = [one_street, "7-cllsmk", "7-cllsml"]

test "a tie goes to the rival, and then to the newest" {
  set_time_limit(120s)
  called = twins.map(code => names.name_of(built_from(code)))
  expect Set.of(called).size == 3
  tab = challenge(twins[2], album: twins)
  expect to_beat_line(tab) == "To beat: {called[2]}, 0 stars and 13 sprites"
  put_save(tab, save_of(building: lone_crystal, album: twins))
  expect to_beat_line(tab) == "To beat: {called[0]}, 0 stars and 13 sprites"
  tab.click("Your snowflakes")
  expect marked(tab) == [called[0], "Best on bubble 7"]
}

test "a save with no rival opens with no notice, and has a town to beat" {
  tab = open_page(save_of(building: two_streets, album: [rimecombe, sleethollow]))
  expect tab.count(css(".alert")) == 0 and sprites(tab) == "29 sprites"
  expect to_beat_line(tab) == beat_sleethollow
}

// Sleethollow's moves are allowed on bubble 14 too.
test "a rival whose seed is damaged is dropped, and costs no other town" {
  set_time_limit(120s)
  tab = challenge(sleethollow, album: [rimecombe])
  build_spokes(tab, 2)
  whole = saved_text(tab)
  for damage in ["x-7y", "xy", "x14y", `x"y`] {
    put_save(tab, whole.replace("x7y", damage))
    tab.reload()
    expect sprites(tab) == "29 sprites" and to_beat_line(tab) == ""
    tab.click("Your snowflakes")
    expect names_in_album(tab) == ["Rimecombe"]
  }
}

test "the best of 365 towns on one bubble is found, even if it's the oldest" {
  set_time_limit(120s)
  var album = List<Text>()
  letters = ["lk", "mk", "ml", "lm", "km", "kl", "lj", "nj", "nl", "ln", "jn", "jl"]
  thirds = ["li", "oi", "ol", "lo", "io", "il"]
  for i in 0..364 {
    piece = ["s", "t"][i / 216]
    album.push("7-clls{letters[i % 6]}s{letters[6 + i / 6 % 6]}{piece}{thirds[i / 36 % 6]}")
  }

  tab = open_page(save_of(building: lone_crystal, album: album + [sleethollow]))
  wait(1s)
  expect to_beat_line(tab) == beat_sleethollow

  // No town is scored again, or there would be none to beat until the clock had moved.
  tab.press("up")
  tab.press("up")
  tab.press("enter")
  expect sprites(tab) == "13 sprites" and to_beat_line(tab) == beat_sleethollow
}
