// That a link opens the town that was shared, or none.
import test_tabs { BrowserTab, css, role }
import ./player { finish_early, new_tab, open_page, save_of }
import ./rules/link
import ./rules/towns { rimecombe, sleethollow }

with test_tabs

const warning = "The town in that link couldn't be read. Part of the link may be missing."

const sleethollow_shown: List<Text> = [
  "Sleethollow",
  "A capital of 707 sprites on bubble 7, and 96% perfect",
  "The history of 11 flaws",
]

const rimecombe_shown: List<Text> = [
  "Rimecombe",
  "A town of 481 sprites on bubble 14, and 95% perfect",
  "The history of 15 flaws",
]

// The name and figures of the town that a code opens, or else the page's warning.
fn opened(tab: BrowserTab, code: Str) -> List<Text> {
  tab.visit("/?town={code}")
  tab.texts(css(".alert, hgroup h1, .summary, .flaws h2"))
}

fn code_in(address: Str?) -> Text {
  address?.cut_text("?town=").1 else panic("that isn't a link to a town")
}

test "a copied link that has lost its last 24 letters opens no town" {
  set_time_limit(120s)
  tab = new_tab()
  expect opened(tab, sleethollow) == sleethollow_shown
  tab.click("Copy a link")
  code = code_in(tab.copied())
  expect opened(tab, code) == sleethollow_shown
  expect opened(tab, code[..code.size - 24]) == [warning]
  for size in 1..code.size { expect link.read(code[..size]) is none }
}

test "a full town's link in the album opens it only when it's whole" {
  set_time_limit(120s)
  tab = open_page(save_of(album: [rimecombe]))
  tab.click("Your snowflakes")
  code = code_in(tab.attribute(css(".album a"), "href"))
  expect opened(tab, code) == rimecombe_shown
  for size in 1..code.size { expect link.read(code[..size]) is none }
}

test "an old link opens as it did, even when it's cut" {
  set_time_limit(120s)
  tab = new_tab()
  expect opened(tab, rimecombe) == rimecombe_shown
  expect opened(tab, sleethollow[..sleethollow.size - 24]) == [
    "Silverhaven",
    "A town of 480 sprites on bubble 7, and 99% perfect",
    "The history of 6 flaws",
  ]
}

test "every link that the page makes opens its town, and no beginning of it opens any" {
  set_time_limit(120s)
  tab = open_page(save_of(building: "14-cllflkslj"))
  finish_early(tab)
  tab.click("Copy a link")
  tab.click("Your snowflakes")
  addresses = [some(tab.address()), tab.copied(), tab.attribute(css(".album a"), "href")]
  shown = tab.texts(css("hgroup h1, .summary, .flaws h2"))
  expect shown.size == 3
  for code in Set.of(addresses.map(address => code_in(address))) {
    expect opened(tab, code) == shown
    for size in 0..code.size { expect opened(tab, code[..size]) == [warning] }
  }
}
