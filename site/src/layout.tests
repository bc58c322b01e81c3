// That the page's words have room.
import test_tabs { BrowserTab, css, wait }
import ./player { choose, open_save, point_to, save_of }

with test_tabs

test "the warning about a town that will be lost is clear of its question" {
  tab = open_save(save_of(building: "7-cllslk"))
  tab.click("Pop the bubble")
  expect not tab.bounding_box(css("dialog h2")).overlaps(tab.bounding_box(css("dialog p")))
}

test "no two parts of a dialog overlap" {
  set_time_limit(120s)
  tab = open_save(save_of(building: "7-cllslk"), is_phone: each(false, true))
  for opener in ["Pop the bubble", "Finish", "How to play", "Your snowflakes"] {
    tab.click(opener)
    boxes = tab.bounding_boxes(css("dialog :is(h2, h3, button, p:not(li p), li)"))
    for i, box in boxes { expect not boxes[..i].any(earlier => earlier.overlaps(box)) }
    tab.press("escape")
    wait(1s)
  }
}

test "a long reason in the forecast fits a narrow phone" {
  tab = open_save(save_of(building: "7-cllflk"))
  tab.resize(320, 700)
  choose(tab, "Spire")
  point_to(tab, 0, -2)
  expect tab.has_text(css(".fate"), "no street beside it")
  expect not tab.overflows_horizontally(css("html"))
}

fn expect_to_fit(tab: BrowserTab) {
  expect not tab.overflows_horizontally(css("html, .panel, .panel > *, .copy, dialog"))
}

// In this town, the forecast for a spire at (-4, 5) has its longest words beside two digits.
const busy_town = "111-cllsmlfnlskjtnmfjpfiosjismjsqisomsgpshlsrifqmffnskstih"

test "every screen fits a phone" {
  set_time_limit(120s)
  tab = open_save(save_of(album: [busy_town]))
  tab.resize(each(320, 360), 700)
  expect_to_fit(tab)
  for opener in ["How to play", "Your snowflakes"] {
    tab.click(opener)
    expect_to_fit(tab)
    tab.press("escape")
    wait(1s)
  }

  tab.store(:local, "frost-town", save_of(building: busy_town))
  choose(tab, "Spire")
  point_to(tab, -4, 5)
  expect tab.has_text(css(".fate"), "is gilded and knits")
  expect_to_fit(tab)
  tab.click("Finish")
  expect_to_fit(tab)
  tab.click("Finish now")
  expect_to_fit(tab)
}
