// The shape of the board: seven rows of six-sided plots, numbered in reading order.

pub const row_lengths = [6, 7, 8, 9, 8, 7, 6]
pub const plot_count = 51

pub type Plot = Int where 0 <= it < plot_count

// A column is half a plot wide, since each row is shifted by half a plot from the next.
pub data Place { row: Int, column: Int }

pub const column_count = 17

pub const places: List<Place> = lay_out_rows()
pub const neighbors: List<List<Plot>> = places.map(place => ring(place, 1))
pub const two_steps_from: List<List<Plot>> = places.map(place => ring(place, 2))

fn lay_out_rows() -> List<Place> {
  var found = List<Place>()
  for row, length in row_lengths {
    for index in 0..length { found.push(Place { row, column: indent(row) + 2 * index }) }
  }

  found
}

fn indent(row: Int) -> Int { 9 - row_lengths[row] }

// The plots that are exactly this many steps from the center.
fn ring(center: Place, steps: Int) -> List<Plot> {
  places.filter(place => distance(center, place) == steps).filter_map(plot_at)
}

fn distance(from: Place, to: Place) -> Int {
  down = (from.row - to.row).abs()
  max(down, (down + (from.column - to.column).abs()) / 2)
}

pub fn plot_at(place: Place) -> Plot? { Plot.of(try places.find(place)) }

pub type Direction = left | right | up | down

// The next plot that way, or the same one at the edge. Up and down zigzag, to keep to a line.
pub fn step(plot: Plot, direction: Direction) -> Plot {
  Place { row, column } = places[plot]
  if direction is :left | :right {
    return plot_at(Place { row, column: column + if direction == :left { -2 } else { 2 } })
      else plot
  }

  next_row = row + if direction == :up { -1 } else { 1 }
  lean = if row % 2 == 0 { 1 } else { -1 }
  plot_at(Place { row: next_row, column: column + lean })
    else plot_at(Place { row: next_row, column: column - lean })
    else plot
}

// A plot is named by its row's letter and its number in that row, as in "D5".
pub fn plot_name(plot: Plot) -> Text {
  Place { row, column } = places[plot]
  "{"ABCDEFG"[row..row + 1]}{(column - indent(row)) / 2 + 1}"
}
