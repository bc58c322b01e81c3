import test_tabs { BrowserTab, TestColor, css, wait }
import ./player {
  build_spokes, choose, color_of, is_street, new_tab, open_game, open_save, point_to, save_of,
  spot_of, sprites, surface, tiles_left,
}
import ./rules/hex { Cell, Coordinate }

with test_tabs

fn headline(tab: BrowserTab) -> List<Text> { tab.texts(css(".outlook h2 span")) }

test "pointing at the center forecasts one copy" {
  tab = open_game()
  point_to(tab, 0, 0)
  expect headline(tab) == ["The center is one copy", "+1"]
  expect tab.texts(css(".copy .place")) == ["Center"]
}

test "pointing at a cell lists each copy's ground and fate, until the pointer leaves" {
  tab = open_game()
  build_spokes(tab, 1)
  choose(tab, "Spire")
  point_to(tab, 2, 0)
  expect headline(tab) == ["4 of 6 would take", "+16"]
  expect tab.texts(css(".copy .place"))
    == ["North", "Northeast", "Southeast", "South", "Southwest", "Northwest"]
  expect tab.texts(css(".copy .ground"))
    == ["Rose pool", "Clear film", "Dust", "Rose pool", "Clear film", "Gold pool"]
  expect tab.texts(css(".copy .fate")) == ["sinks", "takes", "takes", "sinks", "takes", "is gilded"]
  expect tab.texts(css(".takes .sprites, .thrives .sprites")) == ["+3", "+3", "+3", "+7"]

  point_to(tab, 0, -4)
  expect headline(tab) == ["No copy would take"]
  tab.hover(css("h1"))
  expect tab.count(css(".copy")) == 0
}

test "the keyboard aims, stays on the bubble, and places" {
  tab = open_game()
  tab.press_in(surface, "enter")
  tab.press("enter")
  tab.press("right")
  tab.press("space")
  expect tiles_left(tab)[0] == "14 left"

  // Two steps to the left of the center is the cell that's level with it.
  for _ in 0..3 { tab.press("left") }
  expect tab.texts(css(".copy .ground"))
    == ["Gold pool", "Rose pool", "Clear film", "Clear film", "Rose pool", "Clear film"]
  for _ in 0..12 { tab.press("up") }
  expect headline(tab) == ["No copy would take"]
}

test "a press that's dragged away, or made with the right button, places nothing" {
  tab = open_game()
  point_to(tab, 0, -1)
  tab.pointer_down()
  point_to(tab, 0, 0)
  tab.pointer_up()
  tab.right_click(surface)
  expect sprites(tab) == "0 sprites"
  tab.click(surface)
  expect sprites(tab) == "1 sprite"
}

// This has five streets along the spokes of bubble 7, and one spire left. At (0, -6), two copies of
// a spire are spoiled, and leave gaps that another piece could fill.
const one_spire_left = "7-cllslksljslislhslgtmjtmitmh"

test "a double click with the last spire doesn't spend a street too" {
  tab = open_save(save_of(building: one_spire_left))
  choose(tab, "Spire")
  point_to(tab, 0, -6)
  tab.double_click(surface)
  expect tiles_left(tab) == ["10 left", "0 left", "7 left"]
}

fn touch(tab: BrowserTab, q: Coordinate, r: Coordinate) {
  (x, y) = spot_of(tab, q, r)
  tab.finger_down(surface, x, y)
}

fn tap(tab: BrowserTab, q: Coordinate, r: Coordinate) {
  touch(tab, q, r)
  tab.finger_up()
  wait(500ms)
}

test "a finger aims with one tap and places with another, unless that's interrupted" {
  tab = open_game(is_phone: true)
  tap(tab, 0, 0)
  tap(tab, 0, 0)
  tap(tab, 0, -1)
  tap(tab, 1, -1)
  expect headline(tab) == ["6 of 6 would take", "+12"]
  expect tab.is_visible("Tap again to place")
  touch(tab, 1, -1)
  tab.cancel_touch()
  expect tiles_left(tab)[0] == "15 left"
  tap(tab, 1, -1)
  expect tiles_left(tab)[0] == "14 left"
  expect not tab.is_visible("Tap again to place")
  expect not tab.overflows_horizontally(css("html"))
}

test "the canvas marks where a tile could go, and crosses out a copy that would be spoiled" {
  tab = open_game()
  build_spokes(tab, 1)
  choose(tab, "Spire")
  wait(1s)
  expect color_of(tab, 2, -2).g > 120 and color_of(tab, 3, -3).g < 90

  point_to(tab, 2, -2)
  wait(1s)
  ember = TestColor { r: 255, g: 154, b: 133, a: 255 }
  is_crossed = Cell { q: 0, r: -2 }.copies().map(cell => color_of(tab, cell.q, cell.r) == ember)
  expect is_crossed == [true, false, false, true, false, false]
}

test "a waiting copy is drawn as dew, a spoiled one isn't, and a helped one glitters" {
  // The spokes run out to thin film at (0, -6), and then a garden wilts at (0, 7).
  tab = new_tab()
  tab.visit("/?town=7-cllslksljslislhslgslffle")
  wait(1s)
  expect color_of(tab, 0, -6).b > 100 and color_of(tab, 0, -7).b > 130
  expect color_of(tab, 0, 7).b < 110
  expect is_street(tab, 0, 6) and color_of(tab, 6, 0).r > 230
}
