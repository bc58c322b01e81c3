// What the page makes of a save that it can't wholly read.
import test_tabs { BrowserTab, css, role }
import ./player { click_cell, new_tab, open_save, rimecombe, save_of, sleethollow, sprites }

with test_tabs

const one_left_out = "1 saved town couldn't be read."

fn whole_save() -> Text {
  save_of(building: "7-cllslkslj", album: [sleethollow, rimecombe])
}

fn names_in_album(tab: BrowserTab) -> List<Text> {
  tab.click("Your snowflakes")
  found = tab.texts(css(".album strong"))
  tab.click("Close")
  found
}

test "a damaged town in the album is left out, and the rest outlast the next save" {
  set_time_limit(120s)
  start = `"seed":14,"moves":[{"piece":"crystal","cell":{"q":0`
  damage = each(start.replace("14", "-14"), start.replace("0", "-30"))
  damaged = whole_save().replace_first(start, damage)
  tab = open_save(damaged)
  expect sprites(tab) == "29 sprites" and tab.texts(role(:alert)) == [one_left_out]
  expect names_in_album(tab) == ["Sleethollow"]

  click_cell(tab, 0, -3)
  expect tab.count(css(".alert")) == 0
  tab.reload()
  expect sprites(tab) == "41 sprites" and names_in_album(tab) == ["Sleethollow"]
  tab.click("Undo")
  expect tab.stored(:local, "frost-town.unread") == damaged
}

test "a damaged town in progress leaves the album whole" {
  set_time_limit(120s)
  tab = open_save(whole_save().replace_first("street", "moat"))
  expect tab.is_visible("Blow a bubble") and tab.texts(role(:alert)) == [one_left_out]
  expect names_in_album(tab) == ["Sleethollow", "Rimecombe"]
}

test "a save in which nothing can be read says so, and no save says nothing" {
  set_time_limit(120s)
  tab = new_tab()
  tab.visit("/")
  expect tab.count(css(".alert")) == 0

  tab.store(:local, "frost-town", `{"building": {"se`)
  tab.reload()
  expect tab.texts(role(:alert)) == ["The saved towns couldn't be read."]
  tab.click("Blow a bubble")
  expect sprites(tab) == "0 sprites" and tab.count(css(".alert")) == 0
  expect tab.stored(:local, "frost-town.unread") == `{"building": {"se`
}
