// What one tab may do to a town that's been changed in another.
import test_tabs { css, wait }
import ./player {
  build_spokes, captions_in_album, click_cell, finish_early, new_tab, open_page, put_save, save_of,
  sprites, surface,
}
import ./rules/towns { lone_crystal, one_street, two_streets }

with test_tabs

test "a question about one town doesn't pop the next, which another tab has begun since" {
  set_time_limit(120s)
  first = open_page(save_of(building: one_street))
  first.click("Pop the bubble")
  expect first.has_text(css("dialog"), "Its town of 13 sprites")

  second = open_page()
  finish_early(second)
  second.click("Build on this bubble")
  build_spokes(second, 3)

  first.click("Pop it")
  expect first.is_visible("Your town has changed in another tab, so it's been kept.")
  second.reload()
  expect sprites(second) == "41 sprites"
}

test "a question is still answered if the other tab has only finished the town" {
  set_time_limit(120s)
  finished = save_of(album: [one_street])
  tab = open_page(save_of(building: one_street), address: friends_link)
  tab.click("Build on this bubble")
  put_save(tab, finished)
  tab.click("Pop it")
  expect tab.texts(css("h1")) == ["Bubble 9"]

  put_save(tab, save_of(building: one_street))
  tab.click("Finish")
  put_save(tab, finished)
  tab.click("Finish now")
  expect tab.address() == "/?town=x7ycllslkz"
  tab.click("Your snowflakes")
  expect captions_in_album(tab) == ["13 sprites, 100% perfect"]
}

// A way to change the saved town. The page opens at `address` with `building` saved, and `asking`
// is the button that brings up the question, if there is one.
data Control {
  label: Text,
  asking: Text? = none,
  building: Text? = one_street,
  address: Text = "/",
}

const friends_link = "/?town=9-cllslk"

const controls = [
  Control { label: "Pop it", asking: "Pop the bubble" },
  Control { label: "Pop the bubble", building: lone_crystal },
  Control { label: "Finish now", asking: "Finish" },
  Control { label: "Pop it", asking: "Build on this bubble", address: friends_link },
  Control { label: "Build on this bubble", building: none, address: friends_link },
  Control { label: "Blow a new bubble", building: none, address: friends_link },
  Control { label: "Blow a bubble", building: none },
  Control { label: "Play today's bubble", building: none },
  Control { label: "Undo" },
  Control { label: surface },
]

// A tab that's frozen or in the back/forward cache doesn't hear of a save. One that does hear of it
// draws the new town at once, so only a question that's already up is out of date.
test "no control changes a town that the player hasn't seen" {
  set_time_limit(120s)
  control = each(controls)
  tab = new_tab()
  for (theirs, their_sprites) in [(two_streets, "29 sprites"), ("8-cll", "1 sprite")] {
    for is_heard in [false, true] {
      if is_heard and control.asking is none { continue }
      put_save(tab, save_of(building: control.building))
      tab.visit(control.address)
      if control.asking is some(button) { tab.click(button) }
      put_save(tab, save_of(building: theirs), is_heard: is_heard)
      wait(1s)
      if control.label == surface { click_cell(tab, 1, -2) } else { tab.click(control.label) }

      // This tab catches up, so that the player can try again.
      if tab.address() != "/" { tab.click("Back to my town") }
      expect sprites(tab) == their_sprites
      tab.reload()
      expect sprites(tab) == their_sprites

      // The town that the player asked to finish is still kept.
      tab.click("Your snowflakes")
      expect captions_in_album(tab)
        == if control.label == "Finish now" { ["13 sprites, 100% perfect"] } else { [] }
    }
  }
}
