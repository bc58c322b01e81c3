// Putting back the tiles that have been undone.
import random
import test_tabs { BrowserTab, css, role, wait }
import ./player {
  bare_bubble, build_spokes, choose, click_cell, finish_early, open_page, point_to, put_save,
  save_of, saved_town, sprites, tiles_left,
}
import ./rules/towns { driftbridge, lone_crystal, one_street, record_of, two_streets }

with test_tabs

test "a town that's wiped out by holding Ctrl+Z comes back the same" {
  set_time_limit(120s)
  tab = open_page(save_of(building: driftbridge))
  for _ in 0..15 { tab.press("ctrl+z") }
  expect sprites(tab) == "0 sprites"
  for _ in 0..15 { tab.press("ctrl+shift+z") }
  expect sprites(tab) == "244 sprites"
  finish_early(tab)
  expect tab.texts(css("h1")) == ["Driftbridge"]
}

fn click_times(tab: BrowserTab, button: Str, times: Int) {
  for _ in 0..times { tab.click(button) }
}

test "Redo outlasts a refused placement, but not one that's accepted" {
  set_time_limit(120s)
  tab = open_page(bare_bubble)
  build_spokes(tab, 7)
  expect sprites(tab) == "89 sprites" and tiles_left(tab)[0] == "8 left" and tab.is_disabled("Redo")
  click_times(tab, "Undo", 8)
  expect sprites(tab) == "0 sprites"

  // The focus was on Undo, which has just been disabled.
  for _ in 0..3 { tab.press("ctrl+shift+z") }
  expect sprites(tab) == "29 sprites"
  click_cell(tab, 0, -9)
  click_times(tab, "Redo", 5)
  expect sprites(tab) == "89 sprites" and tiles_left(tab)[0] == "8 left" and tab.is_disabled("Redo")
  point_to(tab, 1, -6)
  expect tab.is_visible("6 of 6 would take, and wake 2")

  click_times(tab, "Undo", 3)
  expect sprites(tab) == "53 sprites"
  choose(tab, "Fern garden")
  click_cell(tab, 0, -5)
  expect sprites(tab) == "93 sprites" and tab.is_disabled("Redo")
}

test "Redo changes nothing once another tab has built, even if this one hasn't heard" {
  set_time_limit(120s)
  is_heard = each(true, false)
  tab = open_page(save_of(building: two_streets))
  tab.click("Undo")
  expect sprites(tab) == "13 sprites"
  if is_heard {
    second = open_page()
    choose(second, "Fern garden")
    click_cell(second, 0, -2)
  } else {
    put_save(tab, save_of(building: "7-cllslkflj"), is_heard: false)
  }

  wait(1s)
  expect tab.is_disabled("Redo") == is_heard
  for _ in 0..2 { tab.press("ctrl+shift+z") }
  expect sprites(tab) == "45 sprites" and tab.is_disabled("Redo")
  tab.reload()
  expect tiles_left(tab) == ["14 left", "4 left", "6 left"]
}

test "the help tells of Redo" {
  tab = open_page(bare_bubble)
  tab.click("How to play")
  expect tab.has_text(role(:dialog), "Redo puts back")
  expect tab.has_text(css("dialog dl"), "Redo") and tab.has_text(css("dialog dl"), "Shift")
}

type Step = undo | redo | place | dither | album_changes | town_changes

// The model is a link's code, and the letters of the moves that have been taken off its end.
test "through any mix of steps, Redo puts back just what Undo took from this town" {
  set_time_limit(180s)
  var rng = random.new(each(0..2))
  var code = "7-cllslktmjsljfmi", undone = ""
  tab = open_page(save_of(building: code))
  var steps =
    Step.all.flat_map(step => List.filled(if step is :undo | :redo { 12 } else { 2 }, step))
  rng.shuffle(edit steps)
  for i, step in steps {
    match step {
      :undo => if code != "7-cll" {
        tab.press("ctrl+z")
        undone = code.last_bytes(3) + undone
        code.truncate(code.size - 3)
      }
      :redo => {
        tab.press("ctrl+shift+z")
        code += undone.first_bytes(3)
        undone = undone.trim_prefix(undone.first_bytes(3))
      }
      :place => {
        // This is the next street along the north spoke.
        ring = code.count("sl") + 1
        tab.press("1")
        click_cell(tab, 0, -ring)
        code += "sl{Char("lkjihg"[ring])}"
        undone = ""
      }
      :dither => {
        tab.press("2")
        click_cell(tab, 0, -9)
      }
      :album_changes => {
        changed = save_of(building: code, album: ["{i}-cll"])
        put_save(tab, changed, is_heard: rng.below(2) == 0)
      }
      :town_changes => {
        code = if code == "7-cllslkfmjslj" { "7-cllslkslj" } else { "7-cllslkfmjslj" }
        undone = ""
        put_save(tab, save_of(building: code))
      }
    }

    expect saved_town(tab) == record_of(code)
    expect tab.is_disabled("Redo") == undone.is_empty()
  }
}

test "Redo doesn't carry over to the next town, even if that looks the same" {
  set_time_limit(120s)
  tab = open_page(save_of(building: lone_crystal, album: [lone_crystal]))
  tab.click("Undo")
  tab.click("Your snowflakes")
  tab.click(css(".album a"))
  tab.click("Build on this bubble")
  expect tab.is_disabled("Redo")

  click_cell(tab, 0, 0)
  tab.click("Undo")
  tab.click("Pop the bubble")
  put_save(tab, bare_bubble)
  expect tab.is_disabled("Redo")

  build_spokes(tab, 2)
  tab.click("Undo")
  finish_early(tab)
  put_save(tab, save_of(building: one_street))
  tab.click("Back to my town")
  expect tab.is_disabled("Redo")

  // Another tab places a tile, and takes it back.
  tab.click("Undo")
  put_save(tab, save_of(building: "7-cllflk"))
  put_save(tab, save_of(building: lone_crystal))
  expect tab.is_disabled("Redo")
}

test "a tab that's in the background hears of each change, even one that's taken back" {
  tab = open_page(save_of(building: two_streets))
  tab.click("Undo")
  tab.hide()
  for code in ["7-cllslkflj", one_street] { put_save(tab, save_of(building: code)) }
  tab.show()
  expect sprites(tab) == "13 sprites" and tab.is_disabled("Redo")
}

test "Redo outlasts another tab's change to the album" {
  set_time_limit(120s)
  tab = open_page(save_of(building: two_streets))
  tab.click("Undo")
  changed = save_of(building: one_street, album: ["8-cll"])
  put_save(tab, changed, is_heard: each(true, false))
  tab.click("Undo")
  click_times(tab, "Redo", 2)
  expect sprites(tab) == "29 sprites"
}

test "a tab that only learns of another town as it melts one forgets its own tiles" {
  set_time_limit(120s)
  tab = open_page(save_of(building: two_streets, album: [one_street]))
  tab.click("Undo")
  changed = save_of(building: "9-cllslk", album: [one_street])
  put_save(tab, changed, is_heard: false)
  tab.click("Your snowflakes")
  tab.click("Melt Flurryfell")
  tab.click("Close")
  expect tab.is_disabled("Redo")
  tab.press("ctrl+z")
  expect tab.texts(css("h1")) == ["Bubble 9"] and sprites(tab) == "1 sprite"
}
