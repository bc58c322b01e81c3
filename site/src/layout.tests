// That the page's words have room, and that a phone shows what's needed to play.
import random
import test_tabs { BrowserTab, css, wait }
import ./player {
  Device, bubble, choose, desktop, finish_early, open_page, phone, point_to, put_save, report,
  save_of, sprites, tap,
}
import ./rules/hex { Coordinate }
import ./rules/towns {
  driftmere, five_streets, nine_streets, one_street, sleethollow, waiting_bridge,
}

with test_tabs

test "the warning about a town that will be lost is clear of its question" {
  tab = open_page(save_of(building: one_street))
  tab.click("Pop the bubble")
  expect not tab.bounding_box(css("dialog h2")).overlaps(tab.bounding_box(css("dialog p")))
}

test "no two parts of a dialog overlap" {
  set_time_limit(120s)
  tab = open_page(save_of(building: one_street), device: each(desktop, phone))
  for opener in ["Pop the bubble", "Finish", "How to play", "Your snowflakes"] {
    tab.click(opener)
    boxes = tab.bounding_boxes(css("dialog :is(h2, h3, button, p:not(li p), li)"))
    for i, box in boxes { expect not boxes[..i].any(earlier => earlier.overlaps(box)) }
    tab.press("escape")
    wait(1s)
  }
}

test "the panel is narrow, with Lift above the tiles, in a narrow window or on a low touch screen" {
  (device, is_small) = each(
    (Device { width: 961, height: 700 }, false),
    (Device { width: 960, height: 700 }, true),
    (Device { width: 1000, height: 592 }, false),
    (Device { width: 1000, height: 593, is_touch: true }, false),
    (Device { width: 1000, height: 592, is_touch: true }, true),
  )

  tab = open_page(save_of(building: driftmere), device: device)
  expect tab.bounding_box(css(".panel")).width == if is_small { 304.0 } else { 400.0 }
  (lift, tray) = (tab.bounding_box("Lift"), tab.bounding_box(css(".tray")))
  expect if is_small { lift.y + lift.height <= tray.y } else { lift.y >= tray.y + tray.height }
}

test "a long reason in the forecast fits a narrow phone" {
  tab = open_page(save_of(building: "7-cllflk"))
  tab.resize(320, 700)
  choose(tab, "Spire")
  point_to(tab, 0, -2)
  expect tab.has_text(css(".fate"), "no street beside it")
  expect not tab.overflows_horizontally(css("html"))
}

fn expect_to_fit(tab: BrowserTab) {
  expect not tab.overflows_horizontally(css("html, .panel, .panel > *, .copy, dialog"))
  expect not tab.overflows_horizontally(css("main, .count, .tile, .outlook, .ground, .legend"))
}

// In this town, the forecast for a spire at (-4, 5) has its longest words beside two digits.
const busy_town = "111-cllsmlfnlskjtnmfjpfiosjismjsqisomsgpshlsrifqmffnskstih"

test "every screen fits a phone" {
  set_time_limit(120s)
  tab = open_page(save_of(album: [busy_town]))
  tab.resize(each(320, 360), 700)
  expect_to_fit(tab)
  for opener in ["How to play", "Your snowflakes"] {
    tab.click(opener)
    expect_to_fit(tab)
    tab.press("escape")
    wait(1s)
  }

  put_save(tab, save_of(building: busy_town))
  choose(tab, "Spire")
  point_to(tab, -4, 5)
  expect tab.has_text(css(".fate"), "is gilded and knits")
  expect_to_fit(tab)
  tab.click("Finish")
  expect_to_fit(tab)
  tab.click("Finish now")
  expect_to_fit(tab)
}

fn is_on_screen(tab: BrowserTab, target: Str, width: Int, height: Int) -> Bool {
  tab.bounding_boxes(target).all(box => {
    0.0 <= box.x <= F64(width) - box.width and 0.0 <= box.y <= F64(height) - box.height
  })
}

// `lines` are those of the forecast.
fn expect_to_be_playable(tab: BrowserTab, width: Int, height: Int, lines: Str = css(".fate")) {
  needed = [bubble, css(".count"), css(".tile"), "Lift", "Undo", "Redo", css(".outlook h2"), lines]
  expect needed.filter(target => not is_on_screen(tab, target, width, height)) == []
  expect is_on_screen(tab, css(".wished"), width, height)
  expect_to_fit(tab)
}

test "an upright phone shows why a copy would fail, with no scrolling" {
  tab = open_page(save_of(building: five_streets), device: phone)
  tap(tab, 0, -6)
  expect sprites(tab) == "65 sprites" and tab.is_visible("5 of 6 would take")
  expect tab.texts(css(".fate"))
    == ["needs a brace", "takes", "glitters", "takes", "takes", "takes"]
  expect tab.bounding_box(bubble).width == 360.0
  expect_to_be_playable(tab, 360, 740)
}

test "a sideways phone has a bubble that a finger can aim at" {
  tab = open_page(save_of(building: five_streets), device: phone)
  tab.resize(667, 375)

  // The bubble fills 96% of its canvas.
  expect tab.bounding_box(bubble).width * 0.96 >= 320.0 and is_on_screen(tab, bubble, 667, 375)
  expect_to_fit(tab)
}

// These have the longest forecasts and reports: the town, the tile's key, and the cell to aim at.
const wordy_turns: List<(Str, Str, Coordinate, Coordinate)> = [
  (busy_town, "2", -4, 5),
  ("7-cllflk", "2", 0, -2),
  (waiting_bridge, "1", 1, -6),
  ("99999999-cll", "3", 0, 0),
  (nine_streets, "1", -1, -5),
]

test "on any phone, all that's needed to play shows at once, and aiming moves nothing" {
  set_time_limit(120s)
  (width, height) = each((360, 740), (320, 700), (390, 844), (667, 375), (640, 360), (844, 390))
  tab = open_page(save_of(), device: phone)
  tab.resize(width, height)
  for (code, tile_key, q, r) in wordy_turns {
    put_save(tab, save_of(building: code))
    tab.press(tile_key)
    fixed = css("#bubble, main button")
    before = tab.bounding_boxes(fixed)
    tap(tab, q, r)
    expect tab.bounding_boxes(fixed) == before
    expect tab.bounding_box(bubble).width >= 0.85 * F64(min(width, height))
    expect_to_be_playable(tab, width, height)

    boxes =
      tab.bounding_boxes(css("#bubble, h1, .count, .rank, .wished, .report, .outlook, main button"))
    for i, box in boxes { expect not boxes[..i].any(earlier => earlier.overlaps(box)) }
  }
}

test "a phone shows two wishes and six fates at once, and the report is no lower than it was" {
  set_time_limit(120s)

  // The report's end was measured on the page as it was before there were wishes.
  (width, height, report_end) =
    each((360, 740, 731.2), (667, 375, 360.8), (320, 700, 691.2), (640, 360, 360.8))
  tab = open_page(save_of(building: nine_streets), device: phone)
  tab.resize(width, height)
  tap(tab, -1, -5)
  expect tab.texts(css(".omen")) == ["Grants the bridge, loses the spire"]
  expect tab.count(css(".fate")) == 6
  expect is_on_screen(tab, css(".omen, .fate, .wished"), width, height)
  report = tab.bounding_box(css(".report"))
  expect (report.y + report.height).is_near(report_end, 0.1)
}

test "on a wide screen too, a forecast of wishes moves nothing" {
  tab = open_page(save_of(building: nine_streets))
  before = tab.bounding_boxes(css("#bubble, main button, .legend"))
  point_to(tab, -1, -5)
  expect tab.is_visible("Grants the bridge, loses the spire")
  expect tab.bounding_boxes(css("#bubble, main button, .legend")) == before
}

test "a town to beat takes no room from a move on a phone, and its verdict leaves the timeline" {
  set_time_limit(120s)
  (width, height) = each((360, 740), (320, 700), (667, 375))
  tab = open_page(save_of(building: five_streets), device: phone)
  tab.resize(width, height)
  fixed = css("#bubble, main button, .outlook, .report")
  before = tab.bounding_boxes(fixed)
  put_save(tab, save_of(building: five_streets, album: [sleethollow]))
  expect tab.is_visible(css(".to-beat")) and tab.bounding_boxes(fixed) == before
  expect_to_fit(tab)
  finish_early(tab)
  wait(1s)
  expect is_on_screen(tab, css("#bubble, .verdict, .timeline"), width, height)
  expect_to_fit(tab)
}

test "a notice leaves room to play on an upright phone" {
  set_time_limit(120s)
  (seed, address) = each(("-14", "/"), ("14", "/?town=x7"))
  saved = save_of(building: five_streets, album: ["14-cll"]).replace("14", seed)
  tab = open_page(saved, address: address, device: phone)
  tap(tab, 0, -6)
  expect is_on_screen(tab, css(".alert"), 360, 740)
  expect_to_be_playable(tab, 360, 740)
}

test "on a phone, one tap shows what a lift would do, with no scrolling, and a second lifts" {
  set_time_limit(120s)

  // The bubble and the report's end were measured on the page as it was before there was Lift.
  (width, height, bubble_width, report_end) =
    each((360, 740, 360.0, 731.2), (667, 375, 339.0, 360.8), (320, 700, 320.0, 691.2))
  tab = open_page(save_of(building: driftmere), device: phone)
  tab.resize(width, height)
  tab.tap("Lift")
  tap(tab, 7, -7)
  expect sprites(tab) == "180 sprites" and tab.is_visible("Tap again to lift")
  expect tab.texts(css(".lifting p"))
    == ["−20 sprites, −1 star", "6 copies would go", "Reopens the garden"]
  expect_to_be_playable(tab, width, height, lines: css(".lifting p"))
  report = tab.bounding_box(css(".report"))
  expect (report.y + report.height).is_near(report_end, 0.1)
  expect tab.bounding_box(bubble).width == bubble_width
  expect tab.bounding_boxes(css(".steps button"))
    .all(box => box.width >= 44.0 and box.height >= 44.0)
  tap(tab, 7, -7)
  expect sprites(tab) == "160 sprites" and tab.bounding_box(css(".report")) == report
}

test "with no tiles left, turning Lift on and aiming it moves nothing" {
  set_time_limit(120s)
  (width, height) = each((320, 700), (640, 360), (1366, 820))
  tab = open_page(save_of(building: sleethollow))
  tab.resize(width, height)
  fixed = css("#bubble, main button, .outlook, .report")
  before = tab.bounding_boxes(fixed)
  tab.click("Lift")
  cells: List<(Coordinate, Coordinate)> = [(9, 1), (0, -3), (0, 0), (-5, 10)]
  for (q, r) in cells {
    point_to(tab, q, r)
    expect tab.is_visible(css(".outlook h2")) and tab.bounding_boxes(fixed) == before
    expect_to_fit(tab)
  }
}

// Each has the least width of its bubble.
const short_phones: List<(Int, Int, F64)> = [
  (375, 667, 300.0),
  (360, 640, 300.0),
  (390, 664, 300.0),
  (375, 553, 210.0),
  (568, 320, 210.0),
]

test "a short phone shows the whole forecast, down to the wish that would be lost" {
  set_time_limit(120s)
  (width, height, least_bubble) = each(short_phones)
  tab = open_page(save_of(building: five_streets), device: Device { ..phone, width, height })
  choose(tab, "Fern garden")
  tap(tab, 0, -6)
  expect sprites(tab) == "65 sprites" and tab.is_visible("5 of 6 would take")
  expect tab.count(css(".fate")) == 6 and tab.is_visible("Loses the bridge")
  expect_to_be_playable(tab, width, height, lines: css(".fate, .omen"))
  expect tab.bounding_box(bubble).width >= least_bubble
  tap(tab, 0, -6)
  expect sprites(tab) == "99 sprites"

  put_save(tab, save_of(building: nine_streets))
  choose(tab, "Street")
  tap(tab, -1, -5)
  expect tab.count(css(".fate")) == 6 and tab.is_visible("Grants the bridge, loses the spire")
  expect_to_be_playable(tab, width, height, lines: css(".fate, .omen"))

  put_save(tab, save_of(building: driftmere))
  tab.tap("Lift")
  tap(tab, 7, -7)
  expect tab.is_visible("−20 sprites, −1 star") and tab.is_visible("Reopens the garden")
  expect_to_be_playable(tab, width, height, lines: css(".lifting p"))
}

// The longest of each kind of line in 6,000 random games. The key 4 is Lift.
const wordiest_turns: List<(Str, Str, Coordinate, Coordinate)> = [
  ("x45ycllskmtmmsjothmsgmsiqsonsjpsfmsfpsfstdmshofelz", "2", 0, 3),
  ("x4755yclltkmsjmfoksnnsgnsqksrjskpssitdptlqsootgtsepsnqfgifeqz", "1", 6, -5),
  (
    "x0yclltklsnlsoifhosngsnnsgpsmofnffrisoosrjfihsqlspoftgfqetpnsdosjgfmfsugtlhsbrsjftmnz",
    "4",
    2,
    -5,
  ),
  (
    "x0yclltklsnlsoifhosngsnnsgpsmofnffrisoosrjfihsqlspoftgfqetpnsdosjgfmfsugtlhsbrsjftmnz",
    "4",
    2,
    -6,
  ),
  (
    "x863ycllflmsmjsmisjjtolfqjsonsrhfirtiifkpsgjtkrtfjshisndsodslqssmfopsrjfhufksskqsslsqcz",
    "4",
    5,
    -2,
  ),
  (
    "x2212ycllsklsjnsjkflofnhfmnfmjtomsphthmfqhtlqfmpsrhfshtiisgksfksmdsfjsrlsdqsgjscrseisghz",
    "4",
    3,
    1,
  ),
]

// The smallest phones that README.md allows, and some others that are upright and sideways.
fn phones(seed: Int) -> List<(Int, Int)> {
  var rng = random.new(seed), sizes: List<(Int, Int)> = [(320, 550), (568, 320)]
  for _ in 0..3 {
    sizes.push((320 + rng.below(200), 550 + rng.below(300)))
    sizes.push((568 + rng.below(550), 320 + rng.below(130)))
  }

  sizes
}

// Aims at a cell, and then away again.
fn expect_room_to_aim(tab: BrowserTab, width: Int, height: Int, q: Coordinate, r: Coordinate) {
  parts = css("#bubble, .alert, .count, .wished, .outlook, .report, main button")
  before = tab.bounding_boxes(parts)
  tap(tab, q, r)
  expect_to_be_playable(tab, width, height, lines: css(".outlook :is(li, p), .alert, nav"))
  expect tab.bounding_boxes(parts) == before
  for i, box in before { expect not before[..i].any(earlier => earlier.overlaps(box)) }
  expect tab.bounding_boxes(css(".tile, .steps button, nav button"))
    .all(box => box.width >= 44.0 and box.height >= 44.0)
  tap(tab, 0, 0)
}

// Upright, a bubble is only short of its column's width if the forecast reaches the screen's foot.
// Sideways, it's as wide as the panel lets it be, unless it's as high as the room that it has.
fn expect_a_full_bubble(tab: BrowserTab, width: Int, height: Int) {
  (globe, outlook) = (tab.bounding_box(bubble), tab.bounding_box(css(".outlook")))
  if width <= height {
    expect globe.width.is_near(tab.bounding_box(css(".panel")).width, 0.1)
      or (outlook.y + outlook.height).is_near(F64(height), 1.0)
  } else {
    notices = if tab.count(css(".alert")) > 0 { tab.bounding_boxes(css(".alert")) } else { [] }
    taken = notices.filter(box => box.x < outlook.x).sum(box => box.height + 6.0)
    expect globe.width >= min(F64(width) - 328.0, F64(height) - 8.0 - taken) - 1.0
  }
}

test "every phone shows every forecast whole, with as large a bubble as that allows" {
  set_time_limit(120s)
  number = each(0..wordiest_turns.size)
  (code, key, q, r) = wordiest_turns[number]
  tab = open_page(save_of(building: code), device: phone)
  tab.press(key)
  for (width, height) in phones(number) {
    tab.resize(width, height)
    expect_room_to_aim(tab, width, height, q, r)
    expect_a_full_bubble(tab, width, height)
  }
}

test "on every phone, notices take their room from the bubble, and not from the forecast" {
  set_time_limit(120s)
  (seed, address) = each(("-14", "/"), ("14", "/?town=x7"), ("-14", "/?town=x7"))
  saved = save_of(building: nine_streets, album: ["14-cll"]).replace("14", seed)
  tab = open_page(saved, address: address, device: phone)
  for (width, height) in phones(seed.size + address.size) + [(740, 360), (667, 375)] {
    tab.resize(width, height)
    expect_room_to_aim(tab, width, height, -1, -5)
    expect_a_full_bubble(tab, width, height)
  }
}

// The first two are the shortest of their widths that had room before the bubble could shrink.
test "a phone that has room for all of it keeps its bubble" {
  tab = open_page(save_of(building: nine_streets), device: phone)
  for (width, height, bubble_width) in [
    (360, 683, 360.0),
    (320, 643, 320.0),
    (390, 844, 390.0),
    (768, 1024, 665.6),
    (844, 390, 382.0),
  ] {
    tab.resize(width, height)
    expect tab.bounding_box(bubble).width.is_near(bubble_width, 0.1)
  }
}
