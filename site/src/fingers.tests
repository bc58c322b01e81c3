// That a finger only places or lifts when the page has asked it to tap again.
import test_tabs { BrowserTab, css, wait }
import ./player {
  bare_bubble, choose, headline, open_page, phone, point_to, put_save, save_of, saved_town, sprites,
  surface, tap, tiles_in_all, tiles_left, touch,
}
import ./rules/hex { Cell }
import ./rules/towns { driftmere, last_pieces, lone_crystal, sleethollow, two_streets }

with test_tabs

fn prompt(tab: BrowserTab) -> Text { tab.texts(css(".tap-again")).join("") }

test "a finger aims with one tap and places with another, unless that's interrupted" {
  tab = open_page(bare_bubble, device: phone)
  tap(tab, 0, 0)
  tap(tab, 0, 0)
  tap(tab, 0, -1)
  tap(tab, 1, -1)
  expect headline(tab) == ["6 of 6 would take", "+12"]
  expect tab.is_visible("Tap again to place")
  touch(tab, 1, -1)
  tab.cancel_touch()
  expect tiles_left(tab)[0] == "15 left"
  tap(tab, 1, -1)
  expect tiles_left(tab)[0] == "14 left"
  expect not tab.is_visible("Tap again to place")
  expect not tab.overflows_horizontally(css("html"))
}

test "a double tap spends one tile, and a later tap can spend the next" {
  set_time_limit(120s)
  (title, code) = each(last_pieces)
  tab = open_page(save_of(building: code), device: phone)
  choose(tab, title)
  before = tiles_in_all(tab)
  tap(tab, 0, -6)
  for _ in 0..2 {
    touch(tab, 0, -6)
    tab.finger_up()
  }

  expect tiles_in_all(tab) == before - 1
  wait(1s)
  tap(tab, 0, -6)
  expect tiles_in_all(tab) == before - 2
}

test "a finger's first tap doesn't confirm what the mouse or the arrows aimed at" {
  tab = open_page(save_of(building: lone_crystal), device: phone)
  if each(false, true) {
    point_to(tab, 0, -1)
  } else {
    for _ in 0..2 { tab.press_in(surface, "up") }
  }

  expect tab.is_visible("6 of 6 would take") and prompt(tab) == ""
  tap(tab, 0, -1)
  expect tiles_left(tab)[0] == "15 left" and prompt(tab) == "Tap again to place"
  tap(tab, 0, -1)
  expect tiles_left(tab)[0] == "14 left"
}

test "picking another tile keeps a finger's aim, and one more tap places that tile" {
  tab = open_page(save_of(building: driftmere), device: phone)
  tap(tab, 1, -3)
  tab.tap(css(".tile", showing: "Fern garden"))
  expect prompt(tab) == "Tap again to place" and headline(tab) == ["5 of 6 would take", "+28"]
  tap(tab, 1, -3)
  expect sprites(tab) == "208 sprites" and tiles_left(tab)[2] == "5 left"
}

test "a finger's first tap never lifts or places, even where it had aimed before" {
  set_time_limit(120s)
  tab = open_page(save_of(building: two_streets), device: phone)
  for _ in 0..2 { tap(tab, 0, -3) }
  tab.tap("Lift")
  tap(tab, 0, -3)
  expect sprites(tab) == "41 sprites"
  for _ in 0..2 {
    tap(tab, 0, -3)
    expect sprites(tab) == "29 sprites"
  }

  expect tab.is_visible("Tap again to place")
}

fn both_towns() -> Text { save_of(building: driftmere, album: [sleethollow]) }

fn look_at_sleethollow(tab: BrowserTab) {
  tab.click("Your snowflakes")
  tab.click(css(".album a"))
  tab.click("Back to my town")
}

test "after a look at another town, a finger's first tap doesn't lift" {
  set_time_limit(120s)
  tab = open_page(both_towns(), device: phone)
  tap(tab, 7, -7)
  look_at_sleethollow(tab)
  tab.tap("Lift")
  tap(tab, 7, -7)
  expect sprites(tab) == "180 sprites" and tab.is_visible("Tap again to lift")
  tap(tab, 7, -7)
  expect sprites(tab) == "160 sprites"
}

test "after a look at another town, a finger's first tap doesn't place" {
  set_time_limit(120s)
  was_lifting = each(false, true)
  tab = open_page(both_towns(), device: phone)
  if was_lifting { tab.tap("Lift") }
  tap(tab, 1, -3)
  look_at_sleethollow(tab)
  if was_lifting { tab.tap("Lift") }
  tap(tab, 1, -3)
  expect sprites(tab) == "180 sprites" and tab.is_visible("Tap again to place")
  tap(tab, 1, -3)
  expect sprites(tab) == "186 sprites"
}

// All that can come between two taps.
type Interlude =
  | nothing
  | lift_button
  | pick_tile
  | undo
  | redo
  | mouse
  | arrows
  | help
  | other_tab
  | visit
  | visit_and_back
  | link_and_back
  | reload

fn go_through(tab: BrowserTab, interlude: Interlude, cell: Cell) {
  match interlude {
    :nothing => {}
    :lift_button => tab.press("4")
    :pick_tile => tab.press("2")
    :undo => tab.press("ctrl+z")
    :redo => tab.press("ctrl+shift+z")
    :mouse => point_to(tab, cell.q, cell.r)
    :arrows => for key in ["up", "down"] { tab.press_in(surface, key) }
    :help => for button in ["How to play", "Close"] { tab.click(button) }
    :other_tab => put_save(tab, both_towns())
    :visit | :visit_and_back => {
      tab.click("Your snowflakes")
      tab.click(css(".album a"))
      if interlude == :visit { tab.click("Back to my town") } else { tab.back() }
    }
    :link_and_back => {
      tab.visit("/?town={sleethollow}")
      tab.back()
    }
    :reload => tab.reload()
  }

  if interlude is :visit | :visit_and_back | :link_and_back | :reload { expect prompt(tab) == "" }
}

// In Driftmere, a tile can be placed at (1, -3), and lifted from (7, -7).
test "whatever came since the last tap, a tap does just what the page was asking for" {
  set_time_limit(120s)
  (cell, is_for_lifting) = each((Cell { q: 1, r: -3 }, false), (Cell { q: 7, r: -7 }, true))
  second = each(Interlude.nothing, :lift_button, :mouse)
  tab = open_page(both_towns(), device: phone)
  for first in Interlude.all {
    put_save(tab, both_towns())
    is_lifting = tab.attribute("Lift", "aria-pressed") == "true"
    if is_lifting != (is_for_lifting != (second == :lift_button)) { tab.press("4") }
    tap(tab, 0, 0)
    tap(tab, cell.q, cell.r)
    for interlude in [first, second] { go_through(tab, interlude, cell) }

    change = match prompt(tab) {
      "Tap again to place" => 1
      "Tap again to lift" => -1
      else => 0
    }

    before = saved_town(tab).moves.size
    tap(tab, cell.q, cell.r)
    expect saved_town(tab).moves.size == before + change
  }
}
