// What the canvas draws, and that it fits its window.
import random
import test_tabs { TestColor, css, wait }
import ./art/lens
import ./player {
  Device, bare_bubble, bubble, build_spokes, choose, click_cell, color_near, color_of, is_street,
  open_page, point_to, save_of, sprites, surface,
}
import ./rules/hex { Cell }
import ./rules/towns { driftmere }

with test_tabs

test "the canvas marks where a tile could go, and crosses out a copy that would be spoiled" {
  tab = open_page(bare_bubble)
  build_spokes(tab, 1)
  choose(tab, "Spire")
  wait(1s)
  expect color_of(tab, 2, -2).g > 120 and color_of(tab, 3, -3).g < 90

  point_to(tab, 2, -2)
  wait(1s)
  ember = TestColor { r: 255, g: 154, b: 133, a: 255 }
  is_crossed = Cell { q: 0, r: -2 }.copies().map(cell => color_of(tab, cell.q, cell.r) == ember)
  expect is_crossed == [true, false, false, true, false, false]
}

test "a waiting copy is drawn as dew, a spoiled one isn't, and a helped one glitters" {
  // The spokes run out to thin film at (0, -6), and then a garden wilts at (0, 7).
  tab = open_page(address: "/?town=7-cllslksljslislhslgslffle")
  wait(1s)
  expect color_of(tab, 0, -6).b > 100 and color_of(tab, 0, -7).b > 130
  expect color_of(tab, 0, 7).b < 110
  expect is_street(tab, 0, 6) and color_of(tab, 6, 0).r > 230
}

test "a bubble that opens 300 pixels wide is whole, and a click lands where its cell is drawn" {
  set_time_limit(120s)
  (width, height) = each((900, 308), (300, 700))
  tab = open_page(save_of(building: driftmere), device: Device { width, height })
  wait(1s)
  expect tab.bounding_box(bubble).width == 300.0
  expect tab.attribute(bubble, "height") == "300" and is_street(tab, 0, 3)
  click_cell(tab, 1, -3)
  wait(1s)
  expect sprites(tab) == "186 sprites" and is_street(tab, 1, -3)
}

// Windows of any shape, and those whose bubble has a new canvas's width or height in real pixels.
fn windows() -> List<(Int, Int, F64)> {
  var rng = random.new(4), found = List<(Int, Int, F64)>()
  for ratio in [0.5, 1.0, 1.25, 1.5, 2.0, 3.0] {
    found.push((280 + rng.below(1200), 240 + rng.below(700), ratio))
    found.push((280 + rng.below(300), 240 + rng.below(200), ratio))
    for pixels in [300.0, 150.0] {
      size = (pixels / ratio).to_int_clamped(0, 600)
      if size >= 150 { found.push((940, size + 8, ratio)) }
    }
  }

  found
}

test "in any window, the bubble opens whole and round, and a click lands where its cell is drawn" {
  set_time_limit(120s)
  (width, height, pixel_ratio) = each(windows())
  tab = open_page(save_of(building: driftmere), device: Device { width, height, pixel_ratio })
  wait(1s)
  box = tab.bounding_box(bubble)
  expect box.width.is_near(box.height, 0.1) and tab.bounding_box(surface) == box
  expect 0.0 <= box.x <= F64(width) - box.width and 0.0 <= box.y <= F64(height) - box.height

  // All the way around, there's film just inside the rim, and none a little outside it.
  for eighth in 0..8 {
    angle = F64(45 * eighth + 30).to_radians()
    expect color_near(tab, 0, 0, lens.polar(lens.bubble_radius - 25.0, angle)).a == 255
    expect color_near(tab, 0, 0, lens.polar(lens.bubble_radius + 35.0, angle)).a == 0
  }

  expect not is_street(tab, 1, -3)
  click_cell(tab, 1, -3)
  wait(1s)
  expect sprites(tab) == "186 sprites" and is_street(tab, 1, -3)
}
