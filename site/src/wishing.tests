// Granting and losing wishes, as a town is built.
import test_tabs { BrowserTab, css, role }
import ./player { choose, click_cell, nine_streets, open_save, point_to, save_of, sprites, stars }
import ./rules/hex { Coordinate }

with test_tabs

fn figures(tab: BrowserTab) -> Text { "{sprites(tab)}, {stars(tab)}" }

// What the forecast says of wishes, for a tile that's aimed at a cell.
fn omen(tab: BrowserTab, title: Str, q: Coordinate, r: Coordinate) -> Text {
  choose(tab, title)
  point_to(tab, q, r)
  expect tab.count(css(".copy")) == 6
  tab.texts(css(".omen")).join("")
}

fn report(tab: BrowserTab) -> Text { tab.texts(role(:status)).join("") }

test "a bridge is open while it waits, and granted when it's braced" {
  set_time_limit(120s)
  tab = open_save(save_of(building: "7-cllslksljslislhslg"))
  expect figures(tab) == "65 sprites, 0 stars"
  expect omen(tab, "Fern garden", 0, -6) == "Loses the bridge"
  expect omen(tab, "Street", 0, -6) == ""
  click_cell(tab, 0, -6)
  expect figures(tab) == "79 sprites, 0 stars"
  expect omen(tab, "Street", 1, -6) == "Grants the bridge"
  click_cell(tab, 1, -6)
  expect figures(tab) == "95 sprites, 1 star"
  expect report(tab) == "You granted the bridge. 6 streets took. 1 waiting copy froze."
  tab.click("Undo")
  expect figures(tab) == "79 sprites, 0 stars" and report(tab).starts_with("5 streets took.")
  tab.click("Redo")
  expect figures(tab) == "95 sprites, 1 star"
}

test "a garden is lost to a far copy that takes, but not to one that sinks" {
  set_time_limit(120s)
  tab = open_save(save_of(building: "7-cllslksljslislhslgslfsmf"))
  expect omen(tab, "Street", 0, -7) == "Loses the garden"
  click_cell(tab, 0, -7)
  expect figures(tab) == "107 sprites, 1 star"
  expect report(tab) == "You lost the garden. 6 streets took."
  tab.click("Undo")
  expect omen(tab, "Spire", 0, -7) == "" and tab.texts(css(".fate"))[1] == "sinks"
  click_cell(tab, 0, -7)
  expect figures(tab) == "139 sprites, 1 star"
  expect omen(tab, "Fern garden", 7, -7) == "Grants the garden"
  click_cell(tab, 7, -7)
  expect figures(tab) == "149 sprites, 2 stars"
}

test "one street grants a wish and loses another, by the copies that it wakes" {
  set_time_limit(120s)
  tab = open_save(save_of(building: nine_streets))
  expect figures(tab) == "83 sprites, 0 stars"
  expect omen(tab, "Street", -1, -5) == "Grants the bridge, loses the spire"
  click_cell(tab, -1, -5)
  expect figures(tab) == "99 sprites, 1 star"
  expect report(tab).starts_with("You granted the bridge, but lost the spire. ")
}
