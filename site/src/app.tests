import test_tabs { css, role, wait }
import ./player {
  bare_bubble, bubble, build_spokes, choose, click_cell, color_of, figures, finish_early, headline,
  is_street, open_page, point_to, sprites, surface, tiles_left,
}
import ./rules/hex { Cell }

with test_tabs

test "the bubble is round, and the night shows around it" {
  tab = open_page(bare_bubble)
  wait(1s)
  size = tab.bounding_box(bubble).width
  expect tab.color_at(bubble, size / 2.0, size / 4.0).a == 255
  expect tab.color_at(bubble, size / 10.0, size / 10.0).a == 0
}

test "each kind of ground is drawn in its own cells" {
  tab = open_page(bare_bubble)
  wait(1s)
  (rose, gold, thin) = (color_of(tab, 8, -8), color_of(tab, -9, 8), color_of(tab, 0, -6))
  expect rose.r > rose.g + 40 and rose.b > rose.g + 40
  expect gold.r > gold.b + 30 and gold.g > gold.b + 10
  expect thin.r < 30 and thin.g < 40 and thin.b < 50
  expect color_of(tab, -6, 5).r > color_of(tab, -6, 4).r + 30
}

test "a spire is drawn on the four copies that take, and not on the two that are spoiled" {
  tab = open_page(bare_bubble)
  build_spokes(tab, 5)
  choose(tab, "Spire")
  click_cell(tab, 0, -6)
  tab.hover(css("h1"))
  wait(2s)
  expect tiles_left(tab) == ["10 left", "3 left", "7 left"]

  // A spire has a lit window in its middle. The north copy is on thin film, and the south in rose.
  is_lit = Cell { q: 0, r: -6 }.copies().map(cell => color_of(tab, cell.q, cell.r).g > 150)
  expect is_lit == [false, true, true, false, true, true]
}

test "a click away from the ice, on the ice or off the bubble costs nothing" {
  tab = open_page(bare_bubble)
  click_cell(tab, 0, -1)
  expect tab.is_disabled(css(".tile", showing: "Street"))
  build_spokes(tab, 1)
  click_cell(tab, 0, -1)
  click_cell(tab, 0, -4)
  tab.point_at(surface, 6.0, tab.bounding_box(bubble).height / 2.0)
  tab.pointer_down()
  tab.pointer_up()
  expect tiles_left(tab) == ["14 left", "4 left", "7 left"]
}

test "an arm waits at thin film until it's braced, and the count follows" {
  set_time_limit(120s)
  tab = open_page(bare_bubble)
  expect tab.texts(role(:status)) == ["Set the first crystal in the middle of the bubble."]
  click_cell(tab, 0, 0)
  expect sprites(tab) == "1 sprite"

  // Each street on a spoke houses 2. Two are on dust, for 4 more each, and one fails.
  build_spokes(tab, 6)
  expect tab.texts(role(:status))
    == ["5 streets took. 1 didn't. To bridge thin film, grow a second tile beside it."]
  expect sprites(tab) == "79 sprites"
  expect tab.texts(css(".rank")) == ["A hamlet. 171 more for a village"]
  wait(1s)
  meter = tab.bounding_boxes(css(".meter i")).map(bar => bar.width)
  expect meter[0] > 70.0 and meter[1].is_near(meter[0] * 0.02, 0.1)
  click_cell(tab, 0, -7)
  expect tab.texts(role(:status))
    == ["You lost the garden. 5 streets took. The north one was cut off from the ice."]

  // The six streets add 10, as one is on dust. The bridge adds 6, and the street beyond it 2.
  point_to(tab, 1, -6)
  expect headline(tab) == ["6 of 6 would take, and wake 2", "+18"]
  click_cell(tab, 1, -6)
  expect tab.texts(role(:status))
    == ["You granted the bridge. 6 streets took. 2 waiting copies froze."]
  expect sprites(tab) == "107 sprites"
}

test "README.md's first town goes as it says" {
  set_time_limit(120s)
  tab = open_page(address: "/?town=x7yz")
  tab.click("Build on this bubble")
  build_spokes(tab, 1)
  expect sprites(tab) == "13 sprites"
  for ring in 2..=5 { click_cell(tab, 0, -ring) }
  expect sprites(tab) == "65 sprites"
  point_to(tab, 0, -6)
  expect headline(tab)[0] == "5 of 6 would take" and tab.texts(css(".fate"))[0] == "needs a brace"
  click_cell(tab, 0, -6)
  point_to(tab, 1, -6)
  expect tab.is_visible("Grants the bridge")
  click_cell(tab, 1, -6)
  expect figures(tab) == "95 sprites, 1 star"
  finish_early(tab)
  expect tab.texts(css("h1, .summary"))
    == ["Lacehaven", "A hamlet of 95 sprites on bubble 7, and 100% perfect"]
}

test "the legend says what each ground helps and spoils" {
  expect open_page(bare_bubble).texts(css(".legend p")) == [
    "helps gardens, spoils spires",
    "helps spires, spoils gardens",
    "helps streets, spoils gardens",
    "helps bridges, spoils spires",
  ]
}

test "the showcase grows to its full size, or starts there for someone who prefers stillness" {
  tab = open_page(is_moving: true)
  expect tab.name_of(bubble) == "A snowflake of 67 tiles on a soap bubble"
  wait(5s)
  expect tab.name_of(bubble) == "A snowflake of 149 tiles on a soap bubble"

  still = open_page()
  expect still.name_of(bubble) == "A snowflake of 149 tiles on a soap bubble"
}

test "a tile that has grown stays on the canvas, and one that's undone as it grows goes" {
  tab = open_page(bare_bubble)
  tab.set_reduced_motion(false)
  click_cell(tab, 0, 0)
  wait(1s)
  click_cell(tab, 0, -1)
  wait(250ms)
  tab.click("Undo")
  wait(1s)
  expect color_of(tab, 0, 0).r > 200
  expect not is_street(tab, 0, 1)
  click_cell(tab, 0, -1)
  tab.hover(css("h1"))
  wait(1s)
  expect is_street(tab, 0, 1)
}

test "the keys don't reach the town while the rules are open" {
  tab = open_page(bare_bubble)
  build_spokes(tab, 1)
  tab.click("How to play")
  expect tab.has_text(role(:dialog), "adds 4 to each copy that it helps")
  tab.press("ctrl+z")
  tab.press("escape")
  expect sprites(tab) == "13 sprites"
  tab.press("ctrl+z")
  expect sprites(tab) == "1 sprite"
}

test "sound stays off after a reload" {
  tab = open_page(bare_bubble)
  tab.click("Turn sound off")
  tab.reload()
  expect tab.is_visible("Turn sound on")
}

test "random clicks, keys and reloads break nothing" {
  set_time_limit(180s)
  tab = open_page(bare_bubble)
  build_spokes(tab, 2)
  tab.run_random_steps(50)
  expect tab.is_visible(bubble)
}
