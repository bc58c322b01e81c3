import ./rules/flaws { flaws_in }
import ./rules/helpers { at, build, build_spokes, town_on }

test "a report names the one copy that failed, and counts them if there are more" {
  var town = town_on([(at(0, 2), :rose), (at(1, -2), :dust), (at(1, 1), :gold)])
  build_spokes(edit town, 1)
  expect turn_report(town) == "6 streets took."
  build(edit town, :spire, 0, -2)
  expect turn_report(town) == "5 spires took. The south one sank in a rose pool."
  build(edit town, :fern, 1, -2)
  expect turn_report(town) == "4 fern gardens took. 2 didn't."
  build(edit town, :street, 0, -2)
  expect turn_report(town) == "1 street took."
}

test "a report tells of a knit" {
  var town = town_on()
  build_spokes(edit town, 3)
  build(edit town, :street, 1, -3)
  build(edit town, :street, 2, -3)
  expect turn_report(town) == "6 streets took. The arms knit in 6 places."
}

test "each flaw tells what went wrong, and how it ended" {
  var town = town_on([(at(0, 2), :thin), (at(1, -2), :dust), (at(1, 1), :gold), (at(0, -3), :rose)])
  build_spokes(edit town, 2)
  build(edit town, :fern, 1, -2)
  build(edit town, :spire, 0, -3)
  build(edit town, :street, 0, -3)
  expect flaws_in(town).map(story_of) == [
    "On turn 3, a street couldn't bridge thin film. It froze on turn 4.",
    "On turn 4, a fern garden choked on dust.",
    "On turn 4, a fern garden wilted in a gold pool.",
    "On turn 5, a spire sank in a rose pool. A street filled the gap on turn 6.",
  ]
}

test "a flaw that's built over tells of each try, and of which one froze" {
  var town = town_on([(at(0, 2), :thin), (at(0, -2), :rose)])
  build_spokes(edit town, 1)
  build(edit town, :spire, 0, -2)
  build(edit town, :street, 0, -2)
  build(edit town, :fern, 1, -2)
  expect flaws_in(town).map(story_of) == [
    "On turn 3, a spire sank in a rose pool. A street filled the gap on turn 4.",
    "On turn 3, a spire fell through thin film. On turn 4, a street couldn't bridge thin film. It froze on turn 5.",
  ]
}

test "a flaw tells what its copy was waiting for" {
  var town = town_on([(at(0, 2), :thin)])
  build_spokes(edit town, 3)
  build(edit town, :street, 0, -4)
  expect story_of(flaws_in(town)[2]) == "On turn 5, a street was cut off from the ice."

  // A garden fills the thin spot, but a spire can't grow from one.
  var other = town_on([(at(0, 2), :thin)])
  build_spokes(edit other, 2)
  build(edit other, :fern, 0, 2)
  build(edit other, :spire, 0, -3)
  expect story_of(flaws_in(other)[1]) == "On turn 5, a spire had no street beside it."
}

expect [-3, 0, 12].map(signed) == ["−3", "+0", "+12"]

test "damage that shows no trace of a town isn't reported as 0 towns" {
  expect damage_report(0) == "Part of the save couldn't be read."
}

test heading_for {
  at(0, -6)  => "North, 6 steps out"
  at(1, -6)  => "North, 6 steps out, 1 clockwise"
  at(-2, -4) => "North, 6 steps out, 2 counterclockwise"
  at(3, -6)  => "Northeast, 6 steps out, 3 counterclockwise"
  at(-1, 8)  => "South, 8 steps out, 1 clockwise"
}

test "no two cells have the same heading, and copies differ only in their direction" {
  expect Set.of(hex.all_cells().map(heading_for)).size == 367
  for cell in hex.all_cells() {
    expect heading_for(cell).cut(',').1 == heading_for(cell.turned()).cut(',').1
  }
}

// `granted` says what became of the bridge, the garden and the spire, as far as it goes.
fn outcomes_of(granted: [Bool]) -> List<Outcome> {
  List.filled_by(granted.size, i => Outcome {
    wish: wishes.Wish { kind: wishes.Kind.all[i], cell: at(0, -6) },
    is_granted: granted[i],
  })
}

test "each wish that's settled is named" {
  expect wish_forecast([]) == ""
  expect wish_forecast(outcomes_of([false])) == "Loses the bridge"
  expect wish_forecast(outcomes_of([true, true, true])) == "Grants the bridge, garden and spire"
  expect wish_forecast(outcomes_of([false, true, false]))
    == "Grants the garden, loses the bridge and spire"
  expect wish_report(outcomes_of([true, false])) == "You granted the bridge, but lost the garden."
}
