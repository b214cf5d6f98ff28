// Where things are in the picture, whose units don't depend on the size of the screen.
import math { tau }
import ../rules/plots { Plot, places, plot_count }

pub const width = 1000.0
pub const height = 810.0
pub const horizon = 205.0

// The plots are wider than they're tall, as if seen from a hillside.
pub const half_plot = 53.0
pub const row_height = 77.0

pub data Point { x: F64, y: F64 }

pub fn Point.moved(self, right: F64, down: F64) -> Point { Point { x: @x + right, y: @y + down } }

// A point on a circle that lies flat on the ground. `turns` goes clockwise from the right.
pub fn Point.around(self, turns: F64, radius: F64) -> Point {
  @moved((turns * tau).cos() * radius, (turns * tau).sin() * radius * flattening)
}

pub const flattening = 0.84

pub fn center_of(plot: Plot) -> Point {
  place = places[plot]
  Point { x: 76.0 + F64(place.column) * half_plot, y: 274.0 + F64(place.row) * row_height }
}

// A plot has its name at the top. This is the middle of the line that the letters stand on.
pub fn name_spot(plot: Plot) -> Point { center_of(plot).moved(0.0, -19.0) }

// As the board shrinks, names stay 12 pixels or more until they fill the room above a seed.
pub fn name_size_on(board_pixels: F64) -> F64 { (12.0 * width / board_pixels).clamp(17.0, 28.0) }

// A seed lies low enough for its hole to clear the name.
pub fn seed_spot(plot: Plot) -> Point { center_of(plot).moved(0.0, 5.0) }

// A plot's drops lie in an arc below its seed, from left to right.
pub fn drop_spot(plot: Plot, slot: Int, drop_count: Int) -> Point {
  from_middle = F64(slot) - F64(drop_count - 1) / 2.0
  center_of(plot).moved(0.0, 3.0).around(0.25 - 0.074 * from_middle, 37.0)
}

// A plot's flowers spread around it, starting from a different side in each plot.
pub fn flower_spot(plot: Plot, slot: Int) -> Point {
  center_of(plot).around(F64(plot) * 0.37 + F64(slot) * 0.382, min(13.0 + 9.0 * F64(slot), 33.0))
}

pub fn plot_under(point: Point) -> Plot? {
  for plot in 0..plot_count {
    center = center_of(plot)
    across = (point.x - center.x).abs() / half_plot
    down = (point.y - center.y).abs() / row_height
    if across <= 1.0 and 3.0 * down + across <= 2.0 { return plot }
  }

  none
}
