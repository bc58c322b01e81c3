// That a phone shows all that's needed for a move at once, with as large a bubble as that allows.
import random
import test_tabs { BrowserTab, css, wait }
import ./layout { expect_to_fit }
import ./player {
  Device, bubble, choose, finish_early, open_page, phone, put_save, save_of, sprites, tap,
}
import ./rules/hex { Coordinate }
import ./rules/towns {
  busy_town, driftmere, five_streets, nine_streets, sleethollow, waiting_bridge,
}

with test_tabs

// A screen, how wide its bubble is, and how far down the report under the forecast ends.
table Phone  | width: Int | height: Int | bubble: F64 | report_end: F64 {
  upright    | 360        | 740         | 360.0       | 731.2
  narrow     | 320        | 700         | 320.0       | 691.2
  large      | 390        | 844         | 390.0       | 761.2
  sideways   | 667        | 375         | 339.0       | 360.8
  low        | 640        | 360         | 312.0       | 360.8
  long       | 844        | 390         | 382.0       | 360.8
  short      | 375        | 667         | 348.1875    | 709.0
  short_slim | 360        | 640         | 321.1875    | 682.0
  short_wide | 390        | 664         | 345.1875    | 706.0
  shortest   | 375        | 553         | 234.1875    | 595.0
  lowest     | 568        | 320         | 240.0       | 360.8
}

const common_phones = [Phone.upright, :narrow, :large, :sideways, :low, :long]

// The smallest phones that README.md allows, and some others that are upright and sideways.
fn drawn_sizes(seed: Int) -> List<(Int, Int)> {
  var rng = random.new(seed), sizes: List<(Int, Int)> = [(320, 550), (568, 320)]
  for _ in 0..3 {
    sizes.push((320 + rng.below(200), 550 + rng.below(300)))
    sizes.push((568 + rng.below(550), 320 + rng.below(130)))
  }

  sizes
}

fn is_on_screen(tab: BrowserTab, target: Str, width: Int, height: Int) -> Bool {
  tab.bounding_boxes(target).all(box => {
    0.0 <= box.x <= F64(width) - box.width and 0.0 <= box.y <= F64(height) - box.height
  })
}

// Aims at a cell. That has to move nothing, and leave all that's needed for the move on the screen.
fn aim_with_room(tab: BrowserTab, width: Int, height: Int, q: Coordinate, r: Coordinate) {
  parts = css("#bubble, .alert, h1, .count, .rank, .wished, .outlook, .report, main button")
  before = tab.bounding_boxes(parts)
  tap(tab, q, r)
  expect tab.bounding_boxes(parts) == before
  for i, box in before { expect not before[..i].any(earlier => earlier.overlaps(box)) }

  needed = [
    bubble, css(".count"), css(".wished"), css(".tile"), "Lift", "Undo", "Redo", css(".outlook h2"),
    css(".outlook :is(li, p, .fate)"), css(".alert, nav"),
  ]
  expect needed.filter(target => not is_on_screen(tab, target, width, height)) == []
  expect tab.bounding_boxes(css(".tile, .steps button, nav button"))
    .all(box => box.width >= 44.0 and box.height >= 44.0)
  expect_to_fit(tab)
  expect_a_full_bubble(tab, width, height)
}

// Upright, a bubble is only short of its column's width if the forecast reaches the screen's foot.
// Sideways, it's as wide as the panel lets it be, unless it's as high as the room that it has.
fn expect_a_full_bubble(tab: BrowserTab, width: Int, height: Int) {
  (globe, outlook) = (tab.bounding_box(bubble), tab.bounding_box(css(".outlook")))
  if width <= height {
    expect globe.width.is_near(tab.bounding_box(css(".panel")).width, 0.1)
      or (outlook.y + outlook.height).is_near(F64(height), 1.0)
  } else {
    notices = if tab.count(css(".alert")) > 0 { tab.bounding_boxes(css(".alert")) } else { [] }
    taken = notices.filter(box => box.x < outlook.x).sum(box => box.height + 6.0)
    expect globe.width >= min(F64(width) - 328.0, F64(height) - 8.0 - taken) - 1.0
  }
}

// A finger has to aim afresh once Lift goes on or off.
fn take_aim_away(tab: BrowserTab) {
  for _ in 0..2 { tab.press("4") }
}

// This checks the phone's own figures too.
fn aim_on(tab: BrowserTab, it: Phone, q: Coordinate, r: Coordinate) {
  aim_with_room(tab, it.width, it.height, q, r)
  box = tab.bounding_box(css(".report"))
  expect tab.bounding_box(bubble).width == it.bubble
  expect (box.y + box.height).is_near(it.report_end, 0.1)
}

test "one tap shows the whole forecast for a tile or a lift, and a second makes the move" {
  set_time_limit(120s)
  it = each(Phone.all)
  device = Device { ..phone, width: it.width, height: it.height }
  tab = open_page(save_of(building: five_streets), device: device)
  expect_to_fit(tab)
  aim_on(tab, it, 0, -6)
  expect sprites(tab) == "65 sprites" and tab.is_visible("5 of 6 would take")
  expect tab.texts(css(".fate"))
    == ["needs a brace", "takes", "glitters", "takes", "takes", "takes"]

  take_aim_away(tab)
  choose(tab, "Fern garden")
  aim_on(tab, it, 0, -6)
  expect sprites(tab) == "65 sprites" and tab.is_visible("5 of 6 would take")
  expect tab.count(css(".fate")) == 6 and tab.is_visible("Loses the bridge")
  tap(tab, 0, -6)
  expect sprites(tab) == "99 sprites"

  put_save(tab, save_of(building: nine_streets))
  choose(tab, "Street")
  aim_on(tab, it, -1, -5)
  expect tab.count(css(".fate")) == 6
  expect tab.texts(css(".omen")) == ["Grants the bridge, loses the spire"]

  put_save(tab, save_of(building: driftmere))
  tab.tap("Lift")
  aim_on(tab, it, 7, -7)
  expect sprites(tab) == "180 sprites" and tab.is_visible("Tap again to lift")
  expect tab.texts(css(".lifting p"))
    == ["−20 sprites, −1 star", "6 copies would go", "Reopens the garden"]
  before = tab.bounding_box(css(".report"))
  tap(tab, 7, -7)
  expect sprites(tab) == "160 sprites" and tab.bounding_box(css(".report")) == before
}

const wordy_lifts =
  "x0yclltklsnlsoifhosngsnnsgpsmofnffrisoosrjfihsqlspoftgfqetpnsdosjgfmfsugtlhsbrsjftmnz"

// The longest forecasts and reports: the town, the key to press, and the cell to aim at. The key 4
// is Lift. The first six have the longest of each kind of line in 6,000 random games.
const wordy_turns: List<(Str, Str, Coordinate, Coordinate)> = [
  ("x45ycllskmtmmsjothmsgmsiqsonsjpsfmsfpsfstdmshofelz", "2", 0, 3),
  ("x4755yclltkmsjmfoksnnsgnsqksrjskpssitdptlqsootgtsepsnqfgifeqz", "1", 6, -5),
  (wordy_lifts, "4", 2, -5),
  (wordy_lifts, "4", 2, -6),
  (
    "x863ycllflmsmjsmisjjtolfqjsonsrhfirtiifkpsgjtkrtfjshisndsodslqssmfopsrjfhufksskqsslsqcz",
    "4",
    5,
    -2,
  ),
  (
    "x2212ycllsklsjnsjkflofnhfmnfmjtomsphthmfqhtlqfmpsrhfshtiisgksfksmdsfjsrlsdqsgjscrseisghz",
    "4",
    3,
    1,
  ),
  (busy_town, "2", -4, 5),
  ("7-cllflk", "2", 0, -2),
  (waiting_bridge, "1", 1, -6),
  ("99999999-cll", "3", 0, 0),
  (nine_streets, "1", -1, -5),
]

test "every phone shows even the wordiest forecast whole" {
  set_time_limit(120s)
  number = each(0..wordy_turns.size)
  (code, key, q, r) = wordy_turns[number]
  tab = open_page(save_of(building: code), device: phone)
  tab.press(key)
  for (width, height) in drawn_sizes(number) {
    tab.resize(width, height)
    aim_with_room(tab, width, height, q, r)
    take_aim_away(tab)
  }

  for it in common_phones {
    tab.resize(it.width, it.height)
    aim_with_room(tab, it.width, it.height, q, r)
    expect tab.bounding_box(bubble).width == it.bubble
    take_aim_away(tab)
  }
}

test "on every phone, notices take their room from the bubble, and not from the forecast" {
  set_time_limit(120s)
  (seed, address) = each(("-14", "/"), ("14", "/?town=x7"), ("-14", "/?town=x7"))
  saved = save_of(building: nine_streets, album: ["14-cll"]).replace("14", seed)
  tab = open_page(saved, address: address, device: phone)
  expect tab.is_visible(css(".alert"))
  for (width, height) in drawn_sizes(seed.size + address.size)
      + [(360, 740), (740, 360), (667, 375)] {
    tab.resize(width, height)
    aim_with_room(tab, width, height, -1, -5)
    take_aim_away(tab)
  }
}

// The first two are the shortest screens of their widths that have that room.
test "a screen that has room for all of it keeps its whole bubble" {
  tab = open_page(save_of(building: nine_streets), device: phone)
  for (width, height, bubble_width) in [(360, 683, 360.0), (320, 643, 320.0), (768, 1024, 665.6)] {
    tab.resize(width, height)
    expect tab.bounding_box(bubble).width.is_near(bubble_width, 0.1)
  }
}

test "a town to beat takes no room from a move on a phone, and its verdict leaves the timeline" {
  set_time_limit(120s)
  (width, height) = each((360, 740), (320, 700), (667, 375))
  tab = open_page(save_of(building: five_streets), device: phone)
  tab.resize(width, height)
  fixed = css("#bubble, main button, .outlook, .report")
  before = tab.bounding_boxes(fixed)
  put_save(tab, save_of(building: five_streets, album: [sleethollow]))
  expect tab.is_visible(css(".to-beat")) and tab.bounding_boxes(fixed) == before
  expect_to_fit(tab)
  finish_early(tab)
  wait(1s)
  expect is_on_screen(tab, css("#bubble, .verdict, .timeline"), width, height)
  expect_to_fit(tab)
}
