import ./rules/helpers { at, build, build_spokes, town_on }

test "a placement climbs the scale, with a thud where a copy failed" {
  var town = town_on([(at(0, 2), :rose)])
  build_spokes(edit town, 1)
  build(edit town, :spire, 0, -2)
  notes = of_latest_turn(town)
  expect notes.map(note => note.is_chime) == [true, true, true, false, true, true]
  expect notes.map(note => note.hertz.to_fixed(0)) == ["370", "440", "494", "147", "659", "740"]
}
