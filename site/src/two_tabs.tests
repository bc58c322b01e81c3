// What one tab may do to a town that's been changed in another.
import test_tabs { css }
import ./player { build_spokes, new_tab, open_save, save_of, sprites }

with test_tabs

test "a question about one town doesn't pop the next, which another tab has begun since" {
  set_time_limit(120s)
  first = open_save(save_of(building: "7-cllslk"))
  first.click("Pop the bubble")
  expect first.has_text(css("dialog"), "Its town of 13 sprites")

  second = new_tab()
  second.visit("/")
  second.click("Finish")
  second.click("Finish now")
  second.click("Build on this bubble")
  build_spokes(second, 3)

  first.click("Pop it")
  second.reload()
  expect sprites(second) == "41 sprites"
}
