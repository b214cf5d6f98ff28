test "a plot that's a drop short keeps its water, and doesn't hold up another plot" {
  var water = List.filled(plot_count, Size(2))
  crowded = [0, 1, 2].map(plant => Sip { day: 2, plant, from: 7 })
  pair = [0, 1].map(plant => Sip { day: 2, plant, from: 8 })
  expect serve(crowded + pair, edit water) == pair
  expect (water[7], water[8]) == (2, 0)
}
