// Putting back the tiles that have been undone.
import test_tabs { BrowserTab, css, role, wait }
import ./player {
  build_spokes, choose, click_cell, new_tab, open_game, open_save, point_to, save_of, sprites,
  tiles_left,
}

with test_tabs

test "a town that's wiped out by holding Ctrl+Z comes back the same" {
  set_time_limit(120s)
  tab = open_save(save_of(building: "2397735-clltlmsnlskktimsnnfpiskqtlqfogsjqsoisipshq"))
  for _ in 0..15 { tab.press("ctrl+z") }
  expect sprites(tab) == "0 sprites"
  for _ in 0..15 { tab.press("ctrl+shift+z") }
  expect sprites(tab) == "244 sprites"
  tab.click("Finish")
  tab.click("Finish now")
  expect tab.texts(css("h1")) == ["Driftbridge"]
}

fn click_times(tab: BrowserTab, button: Str, times: Int) {
  for _ in 0..times { tab.click(button) }
}

test "Redo outlasts a refused placement, but not one that's accepted" {
  set_time_limit(120s)
  tab = open_game()
  build_spokes(tab, 7)
  expect sprites(tab) == "89 sprites" and tiles_left(tab)[0] == "8 left" and tab.is_disabled("Redo")
  click_times(tab, "Undo", 8)
  expect sprites(tab) == "0 sprites"

  // The focus was on Undo, which has just been disabled.
  for _ in 0..3 { tab.press("ctrl+shift+z") }
  expect sprites(tab) == "29 sprites"
  click_cell(tab, 0, -9)
  click_times(tab, "Redo", 5)
  expect sprites(tab) == "89 sprites" and tiles_left(tab)[0] == "8 left" and tab.is_disabled("Redo")
  point_to(tab, 1, -6)
  expect tab.is_visible("6 of 6 would take, and wake 2")

  click_times(tab, "Undo", 3)
  expect sprites(tab) == "53 sprites"
  choose(tab, "Fern garden")
  click_cell(tab, 0, -5)
  expect sprites(tab) == "93 sprites" and tab.is_disabled("Redo")
}

test "Redo changes nothing once another tab has built, even if this one hasn't heard" {
  set_time_limit(120s)
  is_heard = each(true, false)
  tab = open_save(save_of(building: "7-cllslkslj"))
  tab.click("Undo")
  expect sprites(tab) == "13 sprites"
  if is_heard {
    second = new_tab()
    second.visit("/")
    choose(second, "Fern garden")
    click_cell(second, 0, -2)
  } else {
    tab.store(:local, "frost-town", save_of(building: "7-cllslkflj"), is_heard: false)
  }

  wait(1s)
  expect tab.is_disabled("Redo") == is_heard
  for _ in 0..2 { tab.press("ctrl+shift+z") }
  expect sprites(tab) == "45 sprites" and tab.is_disabled("Redo")
  tab.reload()
  expect tiles_left(tab) == ["14 left", "4 left", "6 left"]
}

test "the help tells of Redo" {
  tab = open_game()
  tab.click("How to play")
  expect tab.has_text(role(:dialog), "Redo puts back")
  expect tab.has_text(css("dialog dl"), "Redo") and tab.has_text(css("dialog dl"), "Shift")
}
