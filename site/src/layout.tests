// That the page's words have room.
import test_tabs { css }
import ./player { open_save, save_of }

with test_tabs

test "the warning about a town that will be lost is clear of its question" {
  tab = open_save(save_of(building: "7-cllslk"))
  tab.click("Pop the bubble")
  expect not tab.bounding_box(css("dialog h2")).overlaps(tab.bounding_box(css("dialog p")))
}
