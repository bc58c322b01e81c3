// Lifting an earlier tile, and putting it back.
import test_tabs { BrowserTab, TestColor, css, role, wait }
import ./art/lens { Point }
import ./player {
  bare_bubble, build_spokes, click_cell, color_near, color_of, figures, finish_early, headline,
  open_page, point_to, put_save, report, save_of, saved_town, sprites, stars, states, surface,
  tiles_left,
}
import ./rules/hex { Cell, Coordinate }
import ./rules/towns {
  braced_bridge, driftmere, five_streets, one_street, record_of, sleethollow, waiting_bridge,
  wilted_garden,
}

with test_tabs

// The tile that's in hand, or Lift.
fn held(tab: BrowserTab) -> List<Text> {
  tab.texts(css(".tile[aria-pressed=true] strong, .steps [aria-pressed=true]"))
}

fn forecast(tab: BrowserTab) -> List<Text> { tab.texts(css(".outlook :is(h2, p)")) }

fn lift(tab: BrowserTab, q: Coordinate, r: Coordinate) {
  tab.press("4")
  click_cell(tab, q, r)
}

// After `braced_bridge`, a spire at (0, -7) has sunk at (7, -7), and a garden has filled that gap.
const filled_gaps = "7-cllslksljslislhslgslfsmftlefse"

test "a lifted garden is in hand, and the town is told as if it had never been placed" {
  set_time_limit(120s)
  tab = open_page(save_of(building: wilted_garden))
  expect sprites(tab) == "89 sprites" and tiles_left(tab) == ["10 left", "4 left", "6 left"]
  tab.click("Lift")
  point_to(tab, 1, 2)
  expect forecast(tab)
    == ["Lift the fern garden from turn 5", "−24 sprites, no change in stars", "6 copies would go"]
  click_cell(tab, 1, 2)
  expect sprites(tab) == "65 sprites" and tiles_left(tab) == ["10 left", "4 left", "7 left"]
  expect held(tab) == ["Fern garden"]
  expect report(tab) == "You lifted the fern garden from turn 5. Undo puts it back."
  finish_early(tab)
  expect tab.address() == "/?town=x7ycllslksljslislhslgz"
  expect tab.is_visible("Turn 6 of 6") and tab.is_visible("No flaws")
  expect tab.texts(css(".summary strong")) == ["65 sprites", "100% perfect"]
}

test "a lift that's refused says why, and changes nothing" {
  set_time_limit(120s)
  tab = open_page(save_of(building: wilted_garden))
  tab.click("Lift")
  expect forecast(tab)[0].ends_with("to see what lifting it would do.")
  refusals: List<(Coordinate, Coordinate, Str, Str)> = [
    (0, 0, "This can't be lifted", "All ice grows from the first crystal"),
    (0, -8, "Nothing to lift", "There's no ice here."),
    (-1, -2, "Nothing to lift", "There's no ice here."),
    (0, -4, "This can't be lifted", "Without it, no copy of the street from turn 7 would have"),
  ]
  for (q, r, headline, reason) in refusals {
    click_cell(tab, q, r)
    expect forecast(tab)[0] == headline and forecast(tab)[1].starts_with(reason)
    expect sprites(tab) == "89 sprites"
      and saved_town(tab) == record_of(wilted_garden)
      and held(tab) == ["Lift"]
  }

  tab.press("1")
  expect held(tab) == ["Street"]
}

test "the forecast tells of other tiles that would thaw or freeze, and it comes true" {
  set_time_limit(120s)
  tab = open_page(save_of(building: braced_bridge))
  tab.press("4")
  point_to(tab, 1, -6)
  expect forecast(tab) == [
    "Lift the street from turn 8", "−16 sprites, −1 star", "6 copies would go",
    "1 other copy would thaw", "Reopens the bridge",
  ]
  click_cell(tab, 1, -6)
  expect figures(tab) == "79 sprites, 0 stars" and states(tab) == ["open", "open", "open"]

  put_save(tab, save_of(building: filled_gaps))
  expect figures(tab) == "149 sprites, 2 stars"
  tab.press("4")
  point_to(tab, 0, -7)
  expect forecast(tab) == [
    "Lift the spire from turn 9",
    "−20 sprites, no change in stars",
    "5 copies would go",
    "4 other copies would freeze",
  ]
  click_cell(tab, 0, -7)
  expect figures(tab) == "129 sprites, 2 stars"
}

// The garden at (0, -6) lost the bridge, and then a street filled the gaps where it had failed.
test "a wish that the lifted tile lost can be granted by the tile that takes its cell" {
  tab = open_page(save_of(building: "7-cllslksljslislhslgflfsmfslf"))
  expect states(tab)[0] == "lost"
  tab.press("4")
  point_to(tab, 0, -6)
  expect forecast(tab)[1].ends_with(", +1 star") and forecast(tab).last() == "Grants the bridge"
  click_cell(tab, 0, -6)
  expect figures(tab) == "95 sprites, 1 star" and states(tab)[0] == "granted"
}

test "Lift goes off when it's pressed again, when a tile comes to hand, and with its town" {
  set_time_limit(120s)
  tab = open_page(bare_bubble)
  tab.press("4")
  expect tab.is_disabled("Lift")
  build_spokes(tab, 3)
  tab.press("2")
  for (keys, then) in [("4", "Spire"), ("3", "Fern garden"), ("ctrl+z", "Street")] {
    tab.press("4")
    expect held(tab) == ["Lift"]
    tab.press(keys)
    expect held(tab) == [then]
  }

  for (button, answer) in [("Pop the bubble", "Pop it"), ("Finish", "Finish now")] {
    tab.press("4")
    tab.click(button)
    tab.click(answer)
    put_save(tab, save_of(building: wilted_garden))
    if button == "Finish" { tab.click("Back to my town") }
    expect held(tab) == ["Street"]
  }
}

test "Lift doesn't carry over to a town that another tab begins" {
  tab = open_page(save_of(building: wilted_garden))
  tab.press("4")
  put_save(tab, `{"building": {"seed": 8}}`)
  click_cell(tab, 0, 0)
  expect held(tab) == ["Street"]
}

test "holding 4 down turns Lift on once" {
  tab = open_page(save_of(building: wilted_garden))
  tab.key_down("4")
  tab.key_repeat("4")
  expect held(tab) == ["Lift"]
}

test "lifting reopens a lost wish, and a placement ends the chance to put the lift back" {
  set_time_limit(120s)
  tab = open_page(save_of(building: "7-cllslksljslislhslgflfsmi"))
  expect sprites(tab) == "105 sprites" and states(tab) == ["lost", "open", "open"]
  lift(tab, 0, -6)
  expect sprites(tab) == "71 sprites" and states(tab) == ["open", "open", "open"]
  click_cell(tab, -1, -2)
  expect sprites(tab) == "105 sprites" and states(tab) == ["open", "open", "open"]
  tab.click("Undo")
  expect sprites(tab) == "71 sprites"
  tab.click("Redo")
  expect sprites(tab) == "105 sprites" and states(tab) == ["open", "open", "open"]
}

test "Undo puts back two lifts, each on its old turn, and gives nothing to redo" {
  set_time_limit(120s)
  tab = open_page(save_of(building: driftmere))
  expect figures(tab) == "180 sprites, 3 stars"
  point_to(tab, 7, -7)
  tab.press("4")
  expect forecast(tab)[1..] == ["−20 sprites, −1 star", "6 copies would go", "Reopens the garden"]
  click_cell(tab, 7, -7)
  expect figures(tab) == "160 sprites, 2 stars"
  expect report(tab) == "You lifted the fern garden from turn 9. Undo puts it back."
  lift(tab, 0, 8)
  expect figures(tab) == "107 sprites, 1 star"
  expect report(tab) == "You lifted the spire from turn 11. Undo puts it back."
  tab.click("Undo")
  expect figures(tab) == "160 sprites, 2 stars" and tab.is_disabled("Redo")
  tab.click("Undo")
  expect figures(tab) == "180 sprites, 3 stars" and tab.is_disabled("Redo")
  finish_early(tab)
  expect tab.texts(css("h1")) == ["Driftmere"] and tab.address() == "/?town={driftmere}"
  expect states(tab)[1] == "granted on turn 9"
}

test "a lift ends what could be redone, but one that's refused doesn't" {
  set_time_limit(120s)
  tab = open_page(save_of(building: driftmere))
  tab.click("Undo")
  lift(tab, 0, -1)
  expect sprites(tab) == "131 sprites" and not tab.is_disabled("Redo")
  click_cell(tab, 7, -7)
  expect sprites(tab) == "107 sprites" and tab.is_disabled("Redo")

  // Nor does a refused lift or placement end the chance to put a lift back.
  click_cell(tab, 0, -10)
  lift(tab, 0, 0)
  tab.click("Undo")
  expect saved_town(tab) == record_of(driftmere.replace("tld", "")) and tab.is_disabled("Redo")
}

test "a second tab and a reload show the town after a lift, and then Undo takes the latest tile" {
  set_time_limit(120s)
  tab = open_page(save_of(building: driftmere))
  second = open_page()
  lift(tab, 7, -7)
  wait(1s)
  expect figures(second) == "160 sprites, 2 stars"
  tab.reload()
  expect figures(tab) == "160 sprites, 2 stars"
  tab.click("Undo")
  expect sprites(tab) == "107 sprites"
}

test "a lift can be put back after another tab changes the album, but not the town" {
  set_time_limit(120s)
  is_heard = each(true, false)
  tab = open_page(save_of(building: wilted_garden))
  lift(tab, 1, 2)
  changed = save_of(building: five_streets, album: ["8-cll"])
  put_save(tab, changed, is_heard: is_heard)
  tab.click("Undo")
  expect saved_town(tab) == record_of(wilted_garden)

  // A tab that hasn't heard only catches up.
  lift(tab, 1, 2)
  put_save(tab, save_of(building: waiting_bridge), is_heard: is_heard)
  tab.click("Undo")
  expect sprites(tab) == if is_heard { "65 sprites" } else { "79 sprites" }
  expect report(tab).starts_with(if is_heard { "6 streets took." } else { "5 streets took." })
}

test "nothing is lifted from a town that the player hasn't seen" {
  tab = open_page(save_of(building: wilted_garden))
  put_save(tab, save_of(building: driftmere), is_heard: false)
  lift(tab, 1, 2)
  expect tab.is_visible("Your town has changed in another tab, so nothing was lifted.")
  expect sprites(tab) == "180 sprites" and saved_town(tab) == record_of(driftmere)
}

test "a tile can be lifted when none is left, and the finished town's link opens the same town" {
  set_time_limit(120s)
  tab = open_page(save_of(building: sleethollow))
  expect tiles_left(tab) == ["0 left", "0 left", "0 left"]
  lift(tab, 9, 1)
  expect sprites(tab) == "631 sprites" and tiles_left(tab) == ["0 left", "1 left", "0 left"]
  expect held(tab) == ["Spire"]
  finish_early(tab)
  friend = open_page(address: tab.address())
  for page in [tab, friend] {
    expect page.texts(css(".summary strong")) == ["631 sprites", "96% perfect"]
    expect stars(page) == "1 star" and page.is_visible("Turn 26 of 26")
    expect page.count(css(".flaws li")) == 10
    expect states(page)[0] == "granted on turn 11"
  }
}

test "a double click lifts a tile, and doesn't place it again" {
  tab = open_page(save_of(building: wilted_garden))
  tab.press("4")
  point_to(tab, 1, 2)
  tab.double_click(surface)
  expect sprites(tab) == "65 sprites"
}

test "the keyboard aims and lifts" {
  tab = open_page(save_of(building: "7-cllslkflj"))
  tab.press_in(surface, "up")
  for keys in ["up", "up", "4", "enter"] { tab.press(keys) }
  expect saved_town(tab) == record_of(one_street)
}

// A copy that would go has an arrow through its middle.
fn arrows_around(tab: BrowserTab, q: Coordinate, r: Coordinate) -> List<Bool> {
  wait(500ms)
  ember = TestColor { r: 255, g: 154, b: 133, a: 255 }
  Cell { q, r }.copies().map(cell => color_of(tab, cell.q, cell.r) == ember)
}

test "the bubble marks just the copies that would go, and their shards go with them" {
  set_time_limit(120s)
  tab = open_page(save_of(building: filled_gaps))
  tab.press("4")
  point_to(tab, 0, -7)
  expect arrows_around(tab, 0, -7) == [true, false, true, true, true, true]
  point_to(tab, 7, -7)
  expect arrows_around(tab, 0, -7) == [false, true, false, false, false, false]
  point_to(tab, 0, -2)
  expect not arrows_around(tab, 0, -2).has(true)

  put_save(tab, save_of(building: wilted_garden))
  wait(500ms)
  shards = color_near(tab, -1, -2, Point { x: 8.0, y: 2.0 })
  point_to(tab, 1, 2)
  expect not arrows_around(tab, 1, 2).has(false)
  click_cell(tab, 1, 2)
  tab.hover(css("h1"))
  expect not arrows_around(tab, 1, 2).has(true)
  expect shards.b > 180 and color_near(tab, -1, -2, Point { x: 8.0, y: 2.0 }).b < 130
}

test "putting back an earlier tile doesn't celebrate the latest one's wish again" {
  set_time_limit(120s)
  tab = open_page(save_of(building: "7-cllslksljslifkjslhslgslfsmf"))
  tab.set_reduced_motion(false)
  lift(tab, 1, 2)
  wait(1s)
  tab.click("Undo")
  wait(500ms)
  during = color_of(tab, -2, -5).r
  wait(2s)
  expect during <= color_of(tab, -2, -5).r + 20
}

test "the help explains Lift, and gives its key" {
  tab = open_page(bare_bubble)
  tab.click("How to play")
  expect tab.has_text(role(:dialog), "Lift takes back an earlier tile.")
  expect tab.has_text(css("dialog dl"), "Turn Lift on or off")
    and tab.has_text(css("dialog dl"), "4")
}
