import ./helpers { build, build_spokes, town_on }
import ./hex { Coordinate }
import ./towns { braced_bridge, five_streets, town_of, wilted_garden }

fn lift_at(town: Town, q: Coordinate, r: Coordinate) -> Lift {
  :allowed(lift) = at(town, Cell { q, r }) else panic("the lift is refused")
  lift
}

test "a lift takes a placement's frozen and failed copies, and leaves no trace of it" {
  lift = lift_at(town_of(wilted_garden), 1, 2)
  expect lift.plan == Plan { piece: :fern, turn: 5 } and lift.gain == -24
  expect Set.of(lift.going) == Set.of(Cell { q: 1, r: 2 }.copies())
  expect lift.thawing == [] and lift.freezing == []
  expect lift.after == town_of(five_streets)
}

test "the first crystal, an empty cell and shards can't be lifted" {
  town = town_of(wilted_garden)
  expect at(town, hex.center) == :refused(:first_crystal)
  expect at(town, Cell { q: 0, r: -8 }) == :refused(:no_ice)
  expect at(town, Cell { q: -1, r: -2 }) == :refused(:no_ice)
}

test "a street that a later tile grew from can't be lifted, even if newer ice touches that tile" {
  var town = town_on()
  build_spokes(edit town, 3)
  build(edit town, :street, 1, -2)
  build(edit town, :street, 1, -3)
  expect at(town, Cell { q: 0, r: -2 }) == :refused(:needed_by(Plan { piece: :street, turn: 4 }))
}

test "one that a later tile could have done without can be" {
  var town = town_on()
  build_spokes(edit town, 2)
  build(edit town, :street, 1, -2)
  build(edit town, :street, 1, -3)
  expect lift_at(town, 0, -2).after.ice.covers(Cell { q: 1, r: -3 })
}

test "lifting a brace thaws its bridge, which is open again" {
  lift = lift_at(town_of(braced_bridge), 1, -6)
  expect lift.thawing == [Cell { q: 0, r: -6 }] and (lift.gain, lift.star_gain) == (-16, -1)
  expect lift.wishes.map(wish => (wish.kind, wish.state_in(lift.after))) == [(:bridge, :open)]
}

test "a copy that froze late belongs to the turn that placed it" {
  lift = lift_at(town_of("7-cllslksljslislhslgslfsmgsmf"), 0, -6)
  expect lift.plan == Plan { piece: :street, turn: 7 }
}

test "a garden that filled a spire's gap spreads if the spire is lifted, or gives the gap back" {
  var town = town_on([(Cell { q: 0, r: -2 }, :rose)])
  build_spokes(edit town, 1)
  build(edit town, :spire, 0, -2)
  gapped = copy town
  build(edit town, :fern, 0, -2)
  spires = lift_at(town, 0, 2)
  expect spires.going.size == 5 and Set.of(spires.freezing) == Set.of(spires.going)
  expect spires.after.ice.piece_at(Cell { q: 0, r: 2 }) == :fern
  garden = lift_at(town, 0, -2)
  expect garden.going == [Cell { q: 0, r: -2 }] and garden.after == gapped
}
