import ./film { Ground }

fn site(ground: Ground, icy_sides: Int = 1, is_by_street: Bool = true) -> Site {
  Site { ground, is_center: false, icy_sides, is_by_street }
}

test "beside one street, each piece takes or fails by its ground" {
  // The grounds are clear, thin, dust, rose and gold.
  expect Ground.all.map(ground => trouble_for(:street, site(ground)))
    == [none, :unbraced, none, none, none]
  expect Ground.all.map(ground => trouble_for(:spire, site(ground)))
    == [none, :spoiled, none, :spoiled, none]
  expect Ground.all.map(ground => trouble_for(:fern, site(ground)))
    == [none, none, :spoiled, none, :spoiled]
}

test "a street bridges thin film once it has ice on two sides" {
  expect trouble_for(:street, site(:thin, icy_sides: 2)) is none
}

test "a street grows from any ice, but a spire or a garden needs a street" {
  by_a_garden = site(:clear, is_by_street: false)
  expect trouble_for(:street, by_a_garden) is none
  expect trouble_for(:spire, by_a_garden) == :no_street
  expect trouble_for(:fern, by_a_garden) == :no_street
}

test "only the first crystal forms alone, and only at the center" {
  alone = site(:clear, icy_sides: 0, is_by_street: false)
  expect Piece.all.all(piece => trouble_for(piece, alone) == :cut_off)
  expect Piece.all.map(piece => trouble_for(piece, Site { ..alone, is_center: true }))
    == [none, :cut_off, :cut_off, :cut_off]
  expect trouble_for(:crystal, site(:clear)) == :cut_off
}
