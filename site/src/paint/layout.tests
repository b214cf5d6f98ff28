test "a plot's center and all its drops are inside it" {
  plot = Plot(each(0..plot_count))
  expect plot_under(center_of(plot)) == plot
  for slot in 0..6 { expect plot_under(drop_spot(plot, slot, 6)) == plot }
}

test "the sky and the corners aren't plots" {
  expect plot_under(Point { x: 500.0, y: horizon }) is none
  expect plot_under(Point { x: 40.0, y: height - 40.0 }) is none
}
