import test_tabs { BrowserTab, css }
import ./player { bare_bubble, build_spokes, choose, headline, open_page, point_to, save_of }
import ./rules/towns { five_streets }

with test_tabs

test "pointing at the center forecasts one copy" {
  tab = open_page(bare_bubble)
  point_to(tab, 0, 0)
  expect headline(tab) == ["The center is one copy", "+1"]
  expect tab.texts(css(".copy .place")) == ["Center"]
}

test "pointing at a cell lists each copy's ground and fate, until the pointer leaves" {
  tab = open_page(bare_bubble)
  build_spokes(tab, 1)
  choose(tab, "Spire")
  point_to(tab, 2, 0)
  expect headline(tab) == ["4 of 6 would take", "+16"]
  expect tab.texts(css(".copy .place"))
    == ["North", "Northeast", "Southeast", "South", "Southwest", "Northwest"]
  expect tab.texts(css(".copy .ground"))
    == ["Rose pool", "Clear film", "Dust", "Rose pool", "Clear film", "Gold pool"]
  expect tab.texts(css(".copy .fate")) == ["sinks", "takes", "takes", "sinks", "takes", "is gilded"]
  expect tab.texts(css(".takes .sprites, .thrives .sprites")) == ["+3", "+3", "+3", "+7"]

  point_to(tab, 0, -4)
  expect headline(tab) == ["No copy would take"]
  tab.hover(css("h1"))
  expect tab.count(css(".copy")) == 0
}

// Each copy that's shown in this way, as its place and its fate.
fn shown_as(tab: BrowserTab, tone: Str) -> List<Text> {
  tab.texts(css(".copy.{tone} :is(.place, .fate)"))
}

test "cells that are already built have no gain, and list the sprites that live there" {
  tab = open_page(save_of(building: five_streets))
  point_to(tab, 0, -2)
  expect headline(tab) == ["Already built"]
  expect tab.texts(css(".copy.built .fate")) == List.filled(6, "street")
  expect tab.texts(css(".copy .sprites")) == ["2", "2", "6", "2", "2", "2"]
}

test "each copy is shown as taking, thriving, waiting or spoiled" {
  tab = open_page(save_of(building: five_streets))
  point_to(tab, 0, -6)
  expect shown_as(tab, "waits") == ["North", "needs a brace"]
  expect shown_as(tab, "thrives") == ["Southeast", "glitters"]
  expect tab.count(css(".copy.takes")) == 4
  choose(tab, "Spire")
  point_to(tab, 0, -6)
  expect headline(tab) == ["4 of 6 would take", "+28"]
  expect shown_as(tab, "spoiled") == ["North", "falls through", "South", "sinks"]
}
