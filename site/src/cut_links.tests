// That a link opens the town that was shared, or none.
import test_tabs { BrowserTab, css, role }
import ./player { new_tab, open_save, save_of, sleethollow }

with test_tabs

const warning = "The town in that link couldn't be read. Part of the link may be missing."

const sleethollow_shown: List<Text> = [
  "Sleethollow",
  "A capital of 707 sprites on bubble 7, and 96% perfect",
  "The history of 11 flaws",
]

// The name and figures of the town that a code opens, or else the page's warning.
fn opened(tab: BrowserTab, code: Str) -> List<Text> {
  tab.visit("/?town={code}")
  tab.texts(css(".alert, hgroup h1, .summary, .flaws h2"))
}

fn code_in(address: Str?) -> Text {
  address?.cut_text("?town=").1 else panic("that isn't a link to a town")
}

test "a copied link that has lost its last 24 letters opens no town" {
  set_time_limit(120s)
  tab = new_tab()
  expect opened(tab, sleethollow) == sleethollow_shown
  tab.click("Copy a link")
  code = code_in(tab.copied())
  expect opened(tab, code) == sleethollow_shown
  expect opened(tab, code[..code.size - 24]) == [warning]
}

test "every link that the page makes opens its town, and no beginning of it opens any" {
  set_time_limit(120s)
  tab = open_save(save_of(building: "14-cllflkslj"))
  tab.click("Finish")
  tab.click("Finish now")
  tab.click("Copy a link")
  tab.click("Your snowflakes")
  addresses = [some(tab.address()), tab.copied(), tab.attribute(css(".album a"), "href")]
  shown = tab.texts(css("hgroup h1, .summary, .flaws h2"))
  expect shown.size == 3
  for code in Set.of(addresses.map(address => code_in(address))) {
    expect opened(tab, code) == shown
    for size in 0..code.size { expect opened(tab, code[..size]) == [warning] }
  }
}
