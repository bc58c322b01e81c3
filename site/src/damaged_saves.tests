// What the page makes of a save that it can't wholly read.
import json
import random
import test_tabs { BrowserTab, css, role }
import ./names
import ./player {
  click_cell, names_in_album, open_page, put_save, save_of, saved_text, sprites, unread_text,
}
import ./rules/towns { record_of, rimecombe, sleethollow, two_streets }

with test_tabs

const one_left_out = "1 saved town couldn't be read."

fn whole_save() -> Text {
  save_of(building: two_streets, album: [sleethollow, rimecombe])
}

// The album is closed again, so that the test can go on playing.
fn peek_at_album(tab: BrowserTab) -> List<Text> {
  tab.click("Your snowflakes")
  found = names_in_album(tab)
  tab.click("Close")
  found
}

test "a damaged town in the album is left out, and the rest outlast the next save" {
  set_time_limit(120s)
  start = `"seed":14,"moves":[{"piece":"crystal","cell":{"q":0`
  damage = each(start.replace("14", "-14"), start.replace("0", "-30"))
  damaged = whole_save().replace_first(start, damage)
  tab = open_page(damaged)
  expect sprites(tab) == "29 sprites" and tab.texts(role(:alert)) == [one_left_out]
  expect peek_at_album(tab) == ["Sleethollow"]

  click_cell(tab, 0, -3)
  expect tab.count(css(".alert")) == 0
  tab.reload()
  expect sprites(tab) == "41 sprites" and peek_at_album(tab) == ["Sleethollow"]
  tab.click("Undo")
  expect unread_text(tab) == damaged
}

test "a damaged town in progress leaves the album whole" {
  set_time_limit(120s)
  tab = open_page(whole_save().replace_first("street", "moat"))
  expect tab.is_visible("Blow a bubble") and tab.texts(role(:alert)) == [one_left_out]
  expect peek_at_album(tab) == ["Sleethollow", "Rimecombe"]
}

test "a save in which nothing can be read says so, and no save says nothing" {
  set_time_limit(120s)
  tab = open_page()
  expect tab.count(css(".alert")) == 0

  put_save(tab, `{"building": {"se`)
  tab.reload()
  expect tab.texts(role(:alert)) == ["The saved towns couldn't be read."]
  tab.click("Blow a bubble")
  expect sprites(tab) == "0 sprites" and tab.count(css(".alert")) == 0
  expect unread_text(tab) == `{"building": {"se`
}

// Ways to spoil a town's text. With the last four, the save isn't even JSON.
fn spoilings(town: Str) -> List<Text> {
  [
    town.replace_first(`"seed":`, `"seed":-`),
    town.replace_first(`"seed":`, `"seed":99999999999999999999`),
    town.replace_first("seed", "sééd"),
    town.replace_first("street", "moat"),
    town.replace_first(`"q":0`, `"q":11`),
    town.replace_first(`"q":0`, `"q":0,"q":1`),
    "\{}",
    `"a town"`,
    town.replace_first(`"q":0`, `"q":`),
    town.replace_first(`"street"`, `"street`),
    town[1..],
    town[..town.size / 2],
  ]
}

test "whichever towns are damaged, and however, the others are shown in order and kept" {
  set_time_limit(120s)
  var rng = random.new(each(0..2))
  towns = List.filled_by(4, i => record_of("{i + 1}-cllslk"))
  tab = open_page(save_of())
  tab.click("Your snowflakes")
  for way in 0..spoilings("town").size {
    // At least one town is whole, and at least one isn't.
    var is_whole = [true, false, rng.below(2) == 0, rng.below(2) == 0]
    rng.shuffle(edit is_whole)
    var texts = List<Text>(), album = List<Text>()
    for i, town in towns {
      texts.push(if is_whole[i] { json.encode(town) } else { spoilings(json.encode(town))[way] })
      if i > 0 and is_whole[i] { album.push(names.name_of(town.replay().built)) }
    }

    damaged = "\{\"building\": {texts[0]}, \"album\": [{texts[1..].join(", ")}]}"
    put_save(tab, damaged)
    left_out = is_whole.count(it => not it).with_noun("saved town", "saved towns")
    title = if is_whole[0] { "Bubble 1" } else { "Six Sided Frost Town" }
    expect tab.texts(css("h1")) == [title] and names_in_album(tab) == album
    expect tab.texts(css(".alert")) == ["{left_out} couldn't be read."]

    tab.press_in("Melt {album.pop() else continue}", "enter")
    expect tab.texts(css("h1")) == [title] and names_in_album(tab) == album
    expect saved_text(tab).count("seed") == is_whole.count(it => it) - 1
    expect unread_text(tab) == damaged
  }
}

test "a tab that hasn't heard of a damaged save keeps its other towns too" {
  set_time_limit(120s)
  tab = open_page(save_of(building: two_streets))
  damaged = whole_save().replace(`"seed":14`, `"seed":-14`)
  put_save(tab, damaged, is_heard: false)
  click_cell(tab, 0, -3)
  tab.reload()
  expect sprites(tab) == "41 sprites" and peek_at_album(tab) == ["Sleethollow"]
  expect unread_text(tab) == damaged
}

test "the damaged text is still kept aside if there was no room at the first save" {
  set_time_limit(120s)
  damaged = whole_save().replace(`"seed":14`, `"seed":-14`)
  tab = open_page(damaged)
  tab.set_storage_full(true)
  click_cell(tab, 0, -3)
  tab.set_storage_full(false)
  click_cell(tab, 0, -4)
  tab.reload()
  expect sprites(tab) == "53 sprites" and peek_at_album(tab) == ["Sleethollow"]
  expect unread_text(tab) == damaged
}

test "damage that comes after this tab has saved is kept aside too" {
  set_time_limit(120s)
  tab = open_page(whole_save())
  click_cell(tab, 0, -3)
  damaged = saved_text(tab).replace(`"seed":14`, `"seed":-4`)
  put_save(tab, damaged, is_heard: false)
  click_cell(tab, 0, -4)
  expect sprites(tab) == "53 sprites" and unread_text(tab) == damaged
}
