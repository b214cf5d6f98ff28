expect places.size == plot_count
expect [plot_name(0), plot_name(25), plot_name(50)] == ["A1", "D5", "G6"]

test "the middle plot has six neighbors, and a corner has three" {
  expect neighbors[25].map(plot_name) == ["C4", "C5", "D4", "D6", "E4", "E5"]
  expect neighbors[0].map(plot_name) == ["A2", "B1", "B2"]
}

test "a plot is its neighbor's neighbor" (one: Plot, other: Plot) {
  expect neighbors[one].has(other) == neighbors[other].has(one)
}

expect two_steps_from[0].map(plot_name) == ["A3", "B3", "C1", "C2", "C3"]

expect Direction.all.map(direction => plot_name(step(25, direction))) == ["D4", "D6", "C4", "E4"]
expect Direction.all.map(direction => plot_name(step(21, direction))) == ["D1", "D2", "C1", "E1"]
expect step(step(25, :up), :down) == 25 and step(0, :up) == 0
