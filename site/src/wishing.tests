// Granting and losing wishes, as a town is built.
import test_tabs { BrowserTab, css, role, wait }
import ./art/lens { Point }
import ./player {
  badge_at, bare_bubble, choose, click_cell, color_near, color_of, figures, open_page, point_to,
  report, save_of, states,
}
import ./rules/hex { Coordinate }
import ./rules/towns { braced_bridge, five_streets, nine_streets, waiting_bridge }

with test_tabs

// What the forecast says of wishes, for a tile that's aimed at a cell.
fn omen(tab: BrowserTab, title: Str, q: Coordinate, r: Coordinate) -> Text {
  choose(tab, title)
  point_to(tab, q, r)
  expect tab.count(css(".copy")) == 6
  tab.texts(css(".omen")).join("")
}

test "from the start, each wish is listed, and has its own outline around its ground" {
  set_time_limit(120s)
  tab = open_page(bare_bubble)
  expect tab.texts(css(".wishes li")) == [
    "Bridge: a street on thin film North, 6 steps out open",
    "Blooming garden: a garden in a rose pool Northeast, 7 steps out open",
    "Gilded spire: a spire in a gold pool South, 8 steps out open",
  ]

  // These are on the bridge's deck, the flower's petal and the steeple's tip.
  lines = [Point { x: -27.0, y: -25.0 }, Point { x: -31.0, y: -7.0 }, Point { y: -29.0 }]
  cells: List<(Coordinate, Coordinate)> = [(0, -6), (7, -7), (0, 8)]
  for i, (q, r) in cells {
    expect badge_at(tab, q, r) == "hollow star" and badge_at(tab, -q, -r) == "nothing"
    for j, line in lines { expect (color_near(tab, q, r, line).b > 220) == (i == j) }
  }

  (thin, rose, gold) = (color_of(tab, 0, -6), color_of(tab, 7, -7), color_of(tab, 0, 8))
  expect thin.b < 50 and rose.r > rose.g + 40 and gold.r > gold.b + 30
}

test "a bridge is open while it waits, and granted when it's braced" {
  set_time_limit(120s)
  tab = open_page(save_of(building: five_streets))
  expect figures(tab) == "65 sprites, 0 stars"
  expect omen(tab, "Fern garden", 0, -6) == "Loses the bridge"
  expect omen(tab, "Street", 0, -6) == ""
  click_cell(tab, 0, -6)
  expect figures(tab) == "79 sprites, 0 stars"
  expect states(tab) == ["open", "open", "open"] and badge_at(tab, 0, -6) == "hollow star"
  expect omen(tab, "Street", 1, -6) == "Grants the bridge"
  click_cell(tab, 1, -6)
  expect figures(tab) == "95 sprites, 1 star"
  expect report(tab) == "You granted the bridge. 6 streets took. 1 waiting copy froze."
  tab.click("Undo")
  expect figures(tab) == "79 sprites, 0 stars" and report(tab).starts_with("5 streets took.")
  expect states(tab) == ["open", "open", "open"] and badge_at(tab, 0, -6) == "hollow star"
  tab.click("Redo")
  expect figures(tab) == "95 sprites, 1 star"
  expect states(tab) == ["granted", "open", "open"] and badge_at(tab, 0, -6) == "full star"
}

test "a garden is lost to a far copy that takes, but not to one that sinks" {
  set_time_limit(120s)
  tab = open_page(save_of(building: braced_bridge))
  expect omen(tab, "Street", 0, -7) == "Loses the garden"
  click_cell(tab, 0, -7)
  expect figures(tab) == "107 sprites, 1 star"
  expect report(tab) == "You lost the garden. 6 streets took."
  expect states(tab) == ["granted", "lost", "open"] and badge_at(tab, 7, -7) == "cross"
  tab.click("Undo")
  expect states(tab) == ["granted", "open", "open"]
  expect omen(tab, "Spire", 0, -7) == "" and tab.texts(css(".fate"))[1] == "sinks"
  click_cell(tab, 0, -7)
  expect figures(tab) == "139 sprites, 1 star" and states(tab) == ["granted", "open", "open"]
  expect omen(tab, "Fern garden", 7, -7) == "Grants the garden"
  click_cell(tab, 7, -7)
  expect figures(tab) == "149 sprites, 2 stars"
}

test "one street grants a wish and loses another, by the copies that it wakes" {
  set_time_limit(120s)
  tab = open_page(save_of(building: nine_streets))
  expect figures(tab) == "83 sprites, 0 stars" and states(tab) == ["open", "open", "open"]
  expect omen(tab, "Street", -1, -5) == "Grants the bridge, loses the spire"
  click_cell(tab, -1, -5)
  expect figures(tab) == "99 sprites, 1 star" and states(tab) == ["granted", "open", "lost"]
  expect report(tab).starts_with("You granted the bridge, but lost the spire. ")
}

test "a granted wish lights up the film around it for a moment, unless motion is reduced" {
  set_time_limit(120s)
  is_moving = each(true, false)
  tab = open_page(save_of(building: waiting_bridge))
  tab.set_reduced_motion(not is_moving)
  wait(1s)
  click_cell(tab, 1, -6)
  tab.hover(css("h1"))
  wait(500ms)
  during = color_of(tab, -2, -5).r
  wait(2s)
  expect (during > color_of(tab, -2, -5).r + 20) == is_moving
}

test "the help explains wishes" {
  tab = open_page(bare_bubble)
  tab.click("How to play")
  expect tab.has_text(role(:dialog), "Gilded spire: a spire in a gold pool.")
  expect tab.has_text(role(:dialog), "A wish is granted when its piece is ice in its cell")
}
