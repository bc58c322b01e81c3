// The mouse and the keys. A finger's tests are in fingers.tests.
import test_tabs { css, wait }
import ./player {
  bare_bubble, bubble, choose, click_cell, headline, open_page, point_to, save_of, spot_of, sprites,
  surface, tiles_in_all, tiles_left,
}
import ./rules/towns { last_pieces, one_spire_left }

with test_tabs

test "the keyboard aims, stays on the bubble, and places" {
  tab = open_page(bare_bubble)
  tab.press_in(surface, "enter")
  tab.press("enter")
  tab.press("right")
  tab.press("space")
  expect tiles_left(tab)[0] == "14 left"

  // Two steps to the left of the center is the cell that's level with it.
  for _ in 0..3 { tab.press("left") }
  expect tab.texts(css(".copy .ground"))
    == ["Gold pool", "Rose pool", "Clear film", "Clear film", "Rose pool", "Clear film"]
  for _ in 0..12 { tab.press("up") }
  expect headline(tab) == ["No copy would take"]
}

test "a press that's dragged away, or made with the right button, places nothing" {
  tab = open_page(bare_bubble)
  point_to(tab, 0, -1)
  tab.pointer_down()
  point_to(tab, 0, 0)
  tab.pointer_up()
  tab.right_click(surface)
  expect sprites(tab) == "0 sprites"
  tab.click(surface)
  expect sprites(tab) == "1 sprite"
}

test "a double click with the last spire doesn't spend a street too" {
  tab = open_page(save_of(building: one_spire_left))
  choose(tab, "Spire")
  point_to(tab, 0, -6)
  tab.double_click(surface)
  expect tiles_left(tab) == ["10 left", "0 left", "7 left"]
}

test "a double click spends one tile, and a later click can spend the next" {
  set_time_limit(120s)
  (title, code) = each(last_pieces)
  tab = open_page(save_of(building: code))
  choose(tab, title)
  before = tiles_in_all(tab)
  point_to(tab, 0, -6)
  tab.double_click(surface)
  expect tiles_in_all(tab) == before - 1
  wait(1s)
  click_cell(tab, 0, -6)
  expect tiles_in_all(tab) == before - 2
}

test "a double click that closes a dialog doesn't reach the bubble behind it" {
  set_time_limit(120s)
  (opener, closer) = each(
    ("Pop the bubble", "Keep it"),
    ("Finish", "Keep building"),
    ("How to play", ""),
    ("Your snowflakes", ""),
  )

  // A street would take in the cell behind each button, and at (-9, 4), which is outside the
  // dialog.
  tab = open_page(save_of(building: "7-cllslksljslislhslgslfslesldslcsuksujsui"))
  tab.click(opener)
  wait(1s)
  if closer == "" {
    (x, y) = spot_of(tab, -9, 4)
    (globe, sheet) = (tab.bounding_box(bubble), tab.bounding_box(css("dialog")))
    tab.point_at(css("dialog"), globe.x + x - sheet.x, globe.y + y - sheet.y)
  }

  tab.double_click(if closer == "" { css("dialog") } else { closer })
  expect tab.count(css("dialog[open]")) == 0 and tiles_left(tab)[0] == "3 left"
  wait(1s)
  tab.pointer_down()
  tab.pointer_up()
  expect tiles_left(tab)[0] == "2 left"
}
