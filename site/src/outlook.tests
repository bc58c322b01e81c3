import test_tabs { BrowserTab, css }
import ./player { choose, headline, open_page, point_to, save_of }
import ./rules/towns { five_streets }

with test_tabs

// Each copy that's shown in this way, as its place and its fate.
fn shown_as(tab: BrowserTab, tone: Str) -> List<Text> {
  tab.texts(css(".copy.{tone} :is(.place, .fate)"))
}

test "cells that are already built have no gain, and list the sprites that live there" {
  tab = open_page(save_of(building: five_streets))
  point_to(tab, 0, -2)
  expect headline(tab) == ["Already built"]
  expect tab.texts(css(".copy.built .fate")) == List.filled(6, "street")
  expect tab.texts(css(".copy .sprites")) == ["2", "2", "6", "2", "2", "2"]
}

test "each copy is shown as taking, thriving, waiting or spoiled" {
  tab = open_page(save_of(building: five_streets))
  point_to(tab, 0, -6)
  expect shown_as(tab, "waits") == ["North", "needs a brace"]
  expect shown_as(tab, "thrives") == ["Southeast", "glitters"]
  expect tab.count(css(".copy.takes")) == 4
  choose(tab, "Spire")
  point_to(tab, 0, -6)
  expect headline(tab) == ["4 of 6 would take", "+28"]
  expect shown_as(tab, "spoiled") == ["North", "falls through", "South", "sinks"]
}
