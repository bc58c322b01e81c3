import ./rules/helpers { at, build, build_spokes, town_on }

test "a placement climbs the scale, with a thud where a copy failed" {
  var town = town_on([(at(0, 2), :rose)])
  build_spokes(edit town, 1)
  build(edit town, :spire, 0, -2)
  notes = of_latest_turn(town)
  expect notes.map(note => note.is_chime) == [true, true, true, false, true, true]
  expect notes.map(note => note.hertz.to_fixed(0)) == ["370", "440", "494", "147", "659", "740"]
}

test "a flourish follows a placement that grants a wish, and not one that loses it" {
  var town = town_on([(at(0, -2), :gold)])
  build_spokes(edit town, 1)
  is_granted = each(true, false)
  build(edit town, if is_granted { :spire } else { :street }, 0, -2)
  expect of_latest_turn(town)[6..].map(note => note.hertz.to_fixed(0))
    == if is_granted { ["587", "740", "880", "1175", "1480"] } else { [] }
}
