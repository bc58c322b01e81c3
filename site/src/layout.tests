// That the page's words have room, and that it holds still. What a phone has to show at once is in
// phones.tests.
import test_tabs { BrowserTab, css, wait }
import ./player { Device, choose, desktop, open_page, phone, point_to, put_save, save_of }
import ./rules/hex { Coordinate }
import ./rules/towns { busy_town, driftmere, nine_streets, one_street, sleethollow }

with test_tabs

test "the warning about a town that will be lost is clear of its question" {
  tab = open_page(save_of(building: one_street))
  tab.click("Pop the bubble")
  expect not tab.bounding_box(css("dialog h2")).overlaps(tab.bounding_box(css("dialog p")))
}

test "no two parts of a dialog overlap" {
  set_time_limit(120s)
  tab = open_page(save_of(building: one_street), device: each(desktop, phone))
  for opener in ["Pop the bubble", "Finish", "How to play", "Your snowflakes"] {
    tab.click(opener)
    boxes = tab.bounding_boxes(css("dialog :is(h2, h3, button, p:not(li p), li)"))
    for i, box in boxes { expect not boxes[..i].any(earlier => earlier.overlaps(box)) }
    tab.press("escape")
    wait(1s)
  }
}

test "the panel is narrow, with Lift above the tiles, in a narrow window or on a low touch screen" {
  (device, is_small) = each(
    (Device { width: 961, height: 700 }, false),
    (Device { width: 960, height: 700 }, true),
    (Device { width: 1000, height: 592 }, false),
    (Device { width: 1000, height: 593, is_touch: true }, false),
    (Device { width: 1000, height: 592, is_touch: true }, true),
  )

  tab = open_page(save_of(building: driftmere), device: device)
  expect tab.bounding_box(css(".panel")).width == if is_small { 304.0 } else { 400.0 }
  (lift, tray) = (tab.bounding_box("Lift"), tab.bounding_box(css(".tray")))
  expect if is_small { lift.y + lift.height <= tray.y } else { lift.y >= tray.y + tray.height }
}

test "a long reason in the forecast fits a narrow phone" {
  tab = open_page(save_of(building: "7-cllflk"))
  tab.resize(320, 700)
  choose(tab, "Spire")
  point_to(tab, 0, -2)
  expect tab.has_text(css(".fate"), "no street beside it")
  expect not tab.overflows_horizontally(css("html"))
}

pub fn expect_to_fit(tab: BrowserTab) {
  expect not tab.overflows_horizontally(css("html, .panel, .panel > *, .copy, dialog"))
  expect not tab.overflows_horizontally(css("main, .count, .tile, .outlook, .ground, .legend"))
}

test "every screen fits a phone" {
  set_time_limit(120s)
  tab = open_page(save_of(album: [busy_town]))
  tab.resize(each(320, 360), 700)
  expect_to_fit(tab)
  for opener in ["How to play", "Your snowflakes"] {
    tab.click(opener)
    expect_to_fit(tab)
    tab.press("escape")
    wait(1s)
  }

  put_save(tab, save_of(building: busy_town))
  choose(tab, "Spire")
  point_to(tab, -4, 5)
  expect tab.has_text(css(".fate"), "is gilded and knits")
  expect_to_fit(tab)
  tab.click("Finish")
  expect_to_fit(tab)
  tab.click("Finish now")
  expect_to_fit(tab)
}

test "on a wide screen too, a forecast of wishes moves nothing" {
  tab = open_page(save_of(building: nine_streets))
  before = tab.bounding_boxes(css("#bubble, main button, .legend"))
  point_to(tab, -1, -5)
  expect tab.is_visible("Grants the bridge, loses the spire")
  expect tab.bounding_boxes(css("#bubble, main button, .legend")) == before
}

test "with no tiles left, turning Lift on and aiming it moves nothing" {
  set_time_limit(120s)
  (width, height) = each((320, 700), (640, 360), (1366, 820))
  tab = open_page(save_of(building: sleethollow))
  tab.resize(width, height)
  fixed = css("#bubble, main button, .outlook, .report")
  before = tab.bounding_boxes(fixed)
  tab.click("Lift")
  cells: List<(Coordinate, Coordinate)> = [(9, 1), (0, -3), (0, 0), (-5, 10)]
  for (q, r) in cells {
    point_to(tab, q, r)
    expect tab.is_visible(css(".outlook h2")) and tab.bounding_boxes(fixed) == before
    expect_to_fit(tab)
  }
}
