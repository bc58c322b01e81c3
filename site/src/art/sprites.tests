test "a sprite goes from the far end of its errand to its home and back" {
  errand = Errand { way: [Point { x: 20.0 }, Point { x: 10.0 }, Point {}], head_start: 0.0 }
  for (cells, x) in [(0.0, 0.0), (0.5, 5.0), (2.0, 20.0), (3.0, 10.0), (4.0, 0.0)] {
    expect errand.position(cells / cells_a_second).x.is_near(x, 0.001)
  }
}
