test "all three wishes can be granted in one town, on each of the first 300 bubbles" {
  set_time_limit(120s)
  for seed in 0..300 { expect earns_three_stars(seed) }
}

test "so can those of any other bubble" (seed: Seed) {
  set_time_limit(120s)
  expect earns_three_stars(seed)
}
