import random
import test_tabs { BrowserTab, TestColor, css, wait }
import ./player {
  Device, bare_bubble, bubble, build_spokes, choose, click_cell, color_near, color_of, desktop,
  headline, is_street, open_page, phone, point_to, save_of, spot_of, sprites, surface, tap,
  tiles_left, touch,
}
import ./rules/hex { Cell }
import ./rules/towns { driftmere, sleethollow }
import ./art/lens

with test_tabs

test "pointing at the center forecasts one copy" {
  tab = open_page(bare_bubble)
  point_to(tab, 0, 0)
  expect headline(tab) == ["The center is one copy", "+1"]
  expect tab.texts(css(".copy .place")) == ["Center"]
}

test "pointing at a cell lists each copy's ground and fate, until the pointer leaves" {
  tab = open_page(bare_bubble)
  build_spokes(tab, 1)
  choose(tab, "Spire")
  point_to(tab, 2, 0)
  expect headline(tab) == ["4 of 6 would take", "+16"]
  expect tab.texts(css(".copy .place"))
    == ["North", "Northeast", "Southeast", "South", "Southwest", "Northwest"]
  expect tab.texts(css(".copy .ground"))
    == ["Rose pool", "Clear film", "Dust", "Rose pool", "Clear film", "Gold pool"]
  expect tab.texts(css(".copy .fate")) == ["sinks", "takes", "takes", "sinks", "takes", "is gilded"]
  expect tab.texts(css(".takes .sprites, .thrives .sprites")) == ["+3", "+3", "+3", "+7"]

  point_to(tab, 0, -4)
  expect headline(tab) == ["No copy would take"]
  tab.hover(css("h1"))
  expect tab.count(css(".copy")) == 0
}

test "the keyboard aims, stays on the bubble, and places" {
  tab = open_page(bare_bubble)
  tab.press_in(surface, "enter")
  tab.press("enter")
  tab.press("right")
  tab.press("space")
  expect tiles_left(tab)[0] == "14 left"

  // Two steps to the left of the center is the cell that's level with it.
  for _ in 0..3 { tab.press("left") }
  expect tab.texts(css(".copy .ground"))
    == ["Gold pool", "Rose pool", "Clear film", "Clear film", "Rose pool", "Clear film"]
  for _ in 0..12 { tab.press("up") }
  expect headline(tab) == ["No copy would take"]
}

test "a press that's dragged away, or made with the right button, places nothing" {
  tab = open_page(bare_bubble)
  point_to(tab, 0, -1)
  tab.pointer_down()
  point_to(tab, 0, 0)
  tab.pointer_up()
  tab.right_click(surface)
  expect sprites(tab) == "0 sprites"
  tab.click(surface)
  expect sprites(tab) == "1 sprite"
}

// This has five streets along the spokes of bubble 7, and one spire left. At (0, -6), two copies of
// a spire are spoiled, and leave gaps that another piece could fill.
const one_spire_left = "7-cllslksljslislhslgtmjtmitmh"

test "a double click with the last spire doesn't spend a street too" {
  tab = open_page(save_of(building: one_spire_left))
  choose(tab, "Spire")
  point_to(tab, 0, -6)
  tab.double_click(surface)
  expect tiles_left(tab) == ["10 left", "0 left", "7 left"]
}

test "a finger aims with one tap and places with another, unless that's interrupted" {
  tab = open_page(bare_bubble, device: phone)
  tap(tab, 0, 0)
  tap(tab, 0, 0)
  tap(tab, 0, -1)
  tap(tab, 1, -1)
  expect headline(tab) == ["6 of 6 would take", "+12"]
  expect tab.is_visible("Tap again to place")
  touch(tab, 1, -1)
  tab.cancel_touch()
  expect tiles_left(tab)[0] == "15 left"
  tap(tab, 1, -1)
  expect tiles_left(tab)[0] == "14 left"
  expect not tab.is_visible("Tap again to place")
  expect not tab.overflows_horizontally(css("html"))
}

// Each town has one of the piece left, and some of its copies fail at (0, -6).
const last_pieces: List<(Str, Str)> = [
  ("Spire", one_spire_left),
  ("Fern garden", "7-cllslksljslislhslgfmjfmifmhfmgfkjfki"),
  ("Street", "7-cllslksljslislhslgtmjtmitmhtmgskjskiskhsnhsngsjisofsnfsjh"),
]

fn tiles_in_all(tab: BrowserTab) -> Int {
  tiles_left(tab).sum(text => text.cut(' ').0.to_int() else panic("that isn't a count"))
}

test "a double click or tap spends one tile, and a later press can spend the next" {
  set_time_limit(120s)
  (title, code) = each(last_pieces)
  is_by_finger = each(false, true)
  tab = open_page(save_of(building: code), device: if is_by_finger { phone } else { desktop })
  choose(tab, title)
  before = tiles_in_all(tab)
  if is_by_finger {
    tap(tab, 0, -6)
    for _ in 0..2 {
      touch(tab, 0, -6)
      tab.finger_up()
    }
  } else {
    point_to(tab, 0, -6)
    tab.double_click(surface)
  }

  expect tiles_in_all(tab) == before - 1
  wait(1s)
  if is_by_finger { tap(tab, 0, -6) } else { click_cell(tab, 0, -6) }
  expect tiles_in_all(tab) == before - 2
}

test "a double click that closes a dialog doesn't reach the bubble behind it" {
  set_time_limit(120s)
  (opener, closer) = each(
    ("Pop the bubble", "Keep it"),
    ("Finish", "Keep building"),
    ("How to play", ""),
    ("Your snowflakes", ""),
  )

  // A street would take in the cell behind each button, and at (-9, 4), which is outside the
  // dialog.
  tab = open_page(save_of(building: "7-cllslksljslislhslgslfslesldslcsuksujsui"))
  tab.click(opener)
  wait(1s)
  if closer == "" {
    (x, y) = spot_of(tab, -9, 4)
    (globe, sheet) = (tab.bounding_box(bubble), tab.bounding_box(css("dialog")))
    tab.point_at(css("dialog"), globe.x + x - sheet.x, globe.y + y - sheet.y)
  }

  tab.double_click(if closer == "" { css("dialog") } else { closer })
  expect tab.count(css("dialog[open]")) == 0 and tiles_left(tab)[0] == "3 left"
  wait(1s)
  tab.pointer_down()
  tab.pointer_up()
  expect tiles_left(tab)[0] == "2 left"
}

test "the canvas marks where a tile could go, and crosses out a copy that would be spoiled" {
  tab = open_page(bare_bubble)
  build_spokes(tab, 1)
  choose(tab, "Spire")
  wait(1s)
  expect color_of(tab, 2, -2).g > 120 and color_of(tab, 3, -3).g < 90

  point_to(tab, 2, -2)
  wait(1s)
  ember = TestColor { r: 255, g: 154, b: 133, a: 255 }
  is_crossed = Cell { q: 0, r: -2 }.copies().map(cell => color_of(tab, cell.q, cell.r) == ember)
  expect is_crossed == [true, false, false, true, false, false]
}

test "a waiting copy is drawn as dew, a spoiled one isn't, and a helped one glitters" {
  // The spokes run out to thin film at (0, -6), and then a garden wilts at (0, 7).
  tab = open_page(address: "/?town=7-cllslksljslislhslgslffle")
  wait(1s)
  expect color_of(tab, 0, -6).b > 100 and color_of(tab, 0, -7).b > 130
  expect color_of(tab, 0, 7).b < 110
  expect is_street(tab, 0, 6) and color_of(tab, 6, 0).r > 230
}

fn look_at_sleethollow(tab: BrowserTab) {
  tab.click("Your snowflakes")
  tab.click(css(".album a"))
  tab.click("Back to my town")
}

test "after a look at another town, a finger's first tap doesn't lift" {
  set_time_limit(120s)
  tab = open_page(save_of(building: driftmere, album: [sleethollow]), device: phone)
  tap(tab, 7, -7)
  look_at_sleethollow(tab)
  tab.tap("Lift")
  tap(tab, 7, -7)
  expect sprites(tab) == "180 sprites" and tab.is_visible("Tap again to lift")
  tap(tab, 7, -7)
  expect sprites(tab) == "160 sprites"
}

test "after a look at another town, a finger's first tap doesn't place" {
  set_time_limit(120s)
  was_lifting = each(false, true)
  tab = open_page(save_of(building: driftmere, album: [sleethollow]), device: phone)
  if was_lifting { tab.tap("Lift") }
  tap(tab, 1, -3)
  look_at_sleethollow(tab)
  if was_lifting { tab.tap("Lift") }
  tap(tab, 1, -3)
  expect sprites(tab) == "180 sprites" and tab.is_visible("Tap again to place")
  tap(tab, 1, -3)
  expect sprites(tab) == "186 sprites"
}

test "a bubble that opens 300 pixels wide is whole, and a click lands where its cell is drawn" {
  set_time_limit(120s)
  (width, height) = each((900, 308), (300, 700))
  tab = open_page(save_of(building: driftmere), device: Device { width, height })
  wait(1s)
  expect tab.bounding_box(bubble).width == 300.0
  expect tab.attribute(bubble, "height") == "300" and is_street(tab, 0, 3)
  click_cell(tab, 1, -3)
  wait(1s)
  expect sprites(tab) == "186 sprites" and is_street(tab, 1, -3)
}

// Windows of any shape, and those whose bubble has a new canvas's width or height in real pixels.
fn windows() -> List<(Int, Int, F64)> {
  var rng = random.new(4), found = List<(Int, Int, F64)>()
  for ratio in [0.5, 1.0, 1.25, 1.5, 2.0, 3.0] {
    found.push((280 + rng.below(1200), 240 + rng.below(700), ratio))
    found.push((280 + rng.below(300), 240 + rng.below(200), ratio))
    for pixels in [300.0, 150.0] {
      size = (pixels / ratio).to_int_clamped(0, 600)
      if size >= 150 { found.push((940, size + 8, ratio)) }
    }
  }

  found
}

test "in any window, the bubble opens whole and round, and a click lands where its cell is drawn" {
  set_time_limit(120s)
  (width, height, pixel_ratio) = each(windows())
  tab = open_page(save_of(building: driftmere), device: Device { width, height, pixel_ratio })
  wait(1s)
  box = tab.bounding_box(bubble)
  expect box.width.is_near(box.height, 0.1) and tab.bounding_box(surface) == box
  expect 0.0 <= box.x <= F64(width) - box.width and 0.0 <= box.y <= F64(height) - box.height

  // All the way around, there's film just inside the rim, and none a little outside it.
  for eighth in 0..8 {
    angle = F64(45 * eighth + 30).to_radians()
    expect color_near(tab, 0, 0, lens.polar(lens.bubble_radius - 25.0, angle)).a == 255
    expect color_near(tab, 0, 0, lens.polar(lens.bubble_radius + 35.0, angle)).a == 0
  }

  expect not is_street(tab, 1, -3)
  click_cell(tab, 1, -3)
  wait(1s)
  expect sprites(tab) == "186 sprites" and is_street(tab, 1, -3)
}
