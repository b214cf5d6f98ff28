import ../rules/plots { neighbors, two_steps_from }

test "a plot's center and all its drops are inside it" {
  plot = Plot(each(0..plot_count))
  expect plot_under(center_of(plot)) == plot
  for slot in 0..6 { expect plot_under(drop_spot(plot, slot, 6)) == plot }
}

test "the sky and the corners aren't plots" {
  expect plot_under(Point { x: 500.0, y: horizon }) is none
  expect plot_under(Point { x: 40.0, y: height - 40.0 }) is none
}

fn are_touching(one: Plot, other: Plot) -> Bool {
  (here, there) = (center_of(one), center_of(other))
  one != other
    and (here.x - there.x).abs() <= 2.0 * half_plot
    and (here.y - there.y).abs() <= row_height
}

// The bloom, its claims and its plain version all share these two tables.
test "the plots that are one and two steps away are those that look it" {
  plot = Plot(each(0..plot_count))
  all = List.filled_by(plot_count, index => Plot(index))
  next_door = all.filter(other => are_touching(plot, other))
  expect neighbors[plot] == next_door
  expect two_steps_from[plot] == all.filter(other => {
    other != plot and not next_door.has(other) and next_door.any(near => are_touching(near, other))
  })
}
