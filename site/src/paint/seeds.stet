// Paints the marker over a buried seed, and the slice of soil that shows how deep each kind lies.
import browser
import ../rules/garden { Plant, Seed }
import ./blossoms { color_of, paint_blossom, paint_petals, paint_tree }
import ./brush { Pen, curve, disc, outline, oval, rgb, trace_path }
import ./layout { Point }

table depth_of(seed: Seed) -> F64 {
  :poppy    => 0.0
  :lily     => 0.5
  :ironwood => 1.0
}

// A deeper seed lies in a wider, darker hole.
pub fn paint_marker(pen: Pen, plant: Plant, at: Point) {
  depth = depth_of(plant.seed)
  oval(
    pen,
    at.moved(0.0, 1.0),
    24.0 + 5.0 * depth,
    21.0 + depth,
    rgb(0x40200f).css(alpha: 0.2 + 0.45 * depth),
  )
  disc(pen, at, 19.5, color_of(plant.owner).css())
  outline(pen, 2.0, "#fff6e4")
  ink = if plant.owner == :marigold { "#4a1f05" } else { "#fff6e4" }
  match plant.seed {
    :poppy => {
      paint_petals(pen, at, 4, 13.0, 0.4, 0.125, ink)
      disc(pen, at, 3.6, color_of(plant.owner).css())
    }
    :lily => paint_petals(pen, at, 6, 15.0, 0.13, 0.25, ink)
    :ironwood => {
      oval(pen, at.moved(0.0, -2.0), 14.0, 5.0, ink)
      oval(pen, at.moved(0.0, -7.0), 8.0, 5.5, ink)
      trace_path(pen, [at, at.moved(0.0, 12.0)])
      outline(pen, 4.0, ink)
    }
  }
}

pub const slice_width = 120.0
pub const slice_height = 84.0

pub fn paint_slice(pen: Pen, plant: Plant) {
  for (top, color) in [(0, "#8dbfcb"), (42, "#efcf98"), (56, "#c9975f"), (70, "#8d6140")] {
    pen.fill_style = color
    pen.fill_rect(0, top, slice_width, slice_height)
  }

  foot = Point { x: slice_width / 2.0, y: 42.0 }
  seed = foot.moved(0.0, 6.0 + 27.0 * depth_of(plant.seed))
  spread = match plant.seed {
    :poppy => 16.0
    :lily => 4.0
    :ironwood => 27.0
  }

  for (across, down) in [(-2.0, 3.0), (-1.0, 8.0), (1.0, 8.0), (2.0, 3.0)] {
    tip = seed.moved(across * spread, down)
    curve(pen, seed, seed.moved(across * spread * 0.6, -1.0), tip, 1.3, "#4a2a14")
  }

  curve(pen, seed, foot.moved(-3.0, 4.0), foot, 2.0, "#2c7048")
  oval(pen, seed, 4.0, 3.0, "#35190a")
  paint_grown(pen, plant, foot)
}

fn paint_grown(pen: Pen, plant: Plant, foot: Point) {
  if plant.seed == :ironwood { return paint_tree(pen, plant.owner, foot, 31.0) }
  if plant.seed == :lily {
    pen.fill_style = "rgb(15 35 60 / 0.5)"
    pen.fill_rect(0, 0, slice_width, foot.y)
    paint_tree(pen, plant.owner, foot.moved(-46.0, -2.0), 44.0)
  }

  head = foot.moved(2.0, -20.0)
  curve(pen, foot, foot.moved(3.0, -8.0), head, 2.0, "#2c7048")
  paint_blossom(pen, plant, head, 12.0, 0.12)
}
