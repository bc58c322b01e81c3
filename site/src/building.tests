import test_tabs { css, wait }
import ./player {
  bare_bubble, build_spokes, choose, click_cell, new_tab, open_page, put_save, save_of, sprites,
  tiles_left,
}
import ./rules/towns { rimecombe, sleethollow }

with test_tabs

test "today's bubble is named for the date where the player is" {
  tab = new_tab()
  tab.set_time_zone("Pacific/Honolulu")
  tab.visit("/")
  tab.click("Play today's bubble")
  expect tab.texts(css("h1")) == ["Bubble 20270228"]
  tab.click("Pop the bubble")
  tab.click("Blow a bubble")
  expect tab.texts(css("h1")) != ["Bubble 20270228"] and sprites(tab) == "0 sprites"
}

test "a town outlasts a reload, and can be undone to bare film" {
  set_time_limit(120s)
  tab = open_page(bare_bubble)
  build_spokes(tab, 1)
  tab.press("2")
  click_cell(tab, 0, -2)
  tab.reload()
  expect sprites(tab) == "29 sprites" and tiles_left(tab) == ["14 left", "3 left", "7 left"]
  tab.click("Undo")
  expect sprites(tab) == "13 sprites"
  expect tab.texts(css(".tile[aria-pressed=true] strong")) == ["Spire"]
  for _ in 0..3 { tab.press("ctrl+z") }
  expect sprites(tab) == "0 sprites" and tab.is_disabled("Undo")
}

test "when the last spire is placed, a street is picked up" {
  set_time_limit(120s)
  tab = open_page(bare_bubble)
  build_spokes(tab, 4)
  choose(tab, "Spire")
  for row in 2..=5 { click_cell(tab, 1, -row) }
  tab.press("2")
  expect tiles_left(tab)[1] == "0 left"
  expect tab.texts(css(".tile[aria-pressed=true] strong")) == ["Street"]
}

test "the rank says how far it is to the next, if there is one" {
  set_time_limit(120s)
  tab = open_page(save_of(building: rimecombe))
  expect tab.texts(css(".rank")) == ["A town. 119 more for a city"]
  put_save(tab, save_of(building: sleethollow))
  expect tab.texts(css(".rank")) == ["A capital"]
  tab.click("Undo")
  expect sprites(tab) == "692 sprites"
  expect tab.texts(css(".rank")) == ["A city. 8 more for a capital"]
  tab.click("Finish")
  expect tab.is_visible("Finish with 1 tile left?")
}

test "popping a bubble that has a town on it asks first" {
  tab = open_page(bare_bubble)
  build_spokes(tab, 1)
  tab.click("Pop the bubble")
  tab.click("Keep it")
  expect sprites(tab) == "13 sprites"
  tab.click("Pop the bubble")
  tab.click("Pop it")
  tab.reload()
  expect tab.is_visible("Blow a bubble")
}

test "two tabs build the same town" {
  set_time_limit(120s)
  first = open_page(bare_bubble)
  second = open_page()
  build_spokes(first, 1)
  click_cell(second, 0, -2)
  click_cell(first, 0, -2)
  click_cell(first, 0, -3)
  wait(1s)
  expect sprites(first) == "41 sprites" and sprites(second) == "41 sprites"
}

test "a saved town that's off the bubble is set aside" {
  move = `{"piece": "street", "cell": {"q": 11, "r": 11}}`
  tab = open_page(`{"building": {"seed": 7, "moves": [` + move + "]}}")
  expect tab.is_visible("Blow a bubble")
}

test "a town can still be built when nothing can be saved" {
  tab = open_page(bare_bubble)
  tab.set_storage_full(true)
  build_spokes(tab, 1)
  expect sprites(tab) == "13 sprites"
}
