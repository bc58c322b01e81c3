import ./rules/helpers { at, build, build_spokes, town_on }

test "a report names the one copy that failed, and counts them if there are more" {
  var town = town_on([(at(0, 2), :rose), (at(1, -2), :dust), (at(1, 1), :gold)])
  build_spokes(edit town, 1)
  expect turn_report(town) == "6 streets took."
  build(edit town, :spire, 0, -2)
  expect turn_report(town) == "5 spires took. The south one sank in a rose pool."
  build(edit town, :fern, 1, -2)
  expect turn_report(town) == "4 fern gardens took. 2 didn't."
  build(edit town, :street, 0, -2)
  expect turn_report(town) == "1 street took."
}

test "a report tells of a knit" {
  var town = town_on()
  build_spokes(edit town, 3)
  build(edit town, :street, 1, -3)
  build(edit town, :street, 2, -3)
  expect turn_report(town) == "6 streets took. The arms knit in 6 places."
}

expect [-3, 0, 12].map(signed) == ["−3", "+0", "+12"]
