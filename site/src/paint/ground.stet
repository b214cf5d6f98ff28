// Paints the desert floor and its plots.
import browser
import ../rules/garden { Soil }
import ../rules/plots { Plot, plot_name }
import ./brush {
  Color, Pen, between, blend, curve, outline, oval, polygon, rgb, scatter, trace_path,
}
import ./layout { Point, center_of, half_plot, height, horizon, name_spot, row_height, width }

const saguaros = [
  (58.0, 322.0, 1.0), (140.0, 250.0, 0.55), (935.0, 300.0, 0.85), (948.0, 778.0, 1.3),
]

pub fn paint_floor(pen: Pen, wetness: F64) {
  sand = pen.create_linear_gradient(0, horizon, 0, height)
  sand.add_color_stop(0, blend(0xe9b77f, 0xa57c5a, wetness))
  sand.add_color_stop(1, blend(0xc9834f, 0x6f4630, wetness))
  pen.fill_style = sand
  pen.fill_rect(0, horizon, width, height - horizon)
  for pebble in 0..140 {
    nearness = scatter(pebble, 2)
    at = Point { x: scatter(pebble, 1) * width, y: between(horizon + 6.0, height, nearness) }
    size = 1.0 + 4.0 * nearness * scatter(pebble, 4)
    oval(pen, at, size * 1.7, size * 0.7, "rgb(110 58 30 / 0.22)")
  }
}

pub fn paint_landmarks(pen: Pen) {
  for (x, y, size) in saguaros { paint_saguaro(pen, Point { x, y }, size) }
  paint_boulder(pen, Point { x: 62.0, y: 752.0 }, 34.0)
  paint_boulder(pen, Point { x: 108.0, y: 772.0 }, 18.0)
}

fn paint_saguaro(pen: Pen, foot: Point, size: F64) {
  oval(pen, foot.moved(12.0 * size, 4.0 * size), 28.0 * size, 6.0 * size, "rgb(70 35 20 / 0.22)")
  for (thickness, color) in [(14.0, "#47694a"), (4.0, "#62875a")] {
    for (side, low, high) in [(-22.0, 32.0, 64.0), (21.0, 44.0, 74.0)] {
      (joint, elbow) = (foot.moved(0.0, -low * size), foot.moved(side * size * 1.1, -low * size))
      curve(
        pen,
        joint,
        elbow,
        foot.moved(side * size, -high * size),
        thickness * size * 0.75,
        color,
      )
    }

    trace_path(pen, [foot, foot.moved(0.0, -88.0 * size)])
    outline(pen, thickness * size, color)
  }
}

fn paint_boulder(pen: Pen, foot: Point, size: F64) {
  oval(pen, foot.moved(size * 0.2, size * 0.15), size * 1.15, size * 0.35, "rgb(50 25 20 / 0.28)")
  corners = [(-1.0, 0.0), (-0.8, -0.7), (-0.2, -1.1), (0.6, -0.9), (1.0, -0.05), (0.2, 0.28)]
  points = corners.map(((x, y)) => foot.moved(x * size, y * size))
  polygon(pen, points, "#85594a")
  polygon(pen, points[..4] + [foot.moved(size * 0.1, -size * 0.35)], "#b08068")
}

table dry_color(soil: Soil) -> Int {
  :rock => 0xc99c74
  :sand => 0xf6dcaa
  :loam => 0xd4a673
  :wash => 0xa8957c
}

pub fn plot_corners(center: Point, size: F64) -> List<Point> {
  [(0.0, -2.0), (1.0, -1.0), (1.0, 1.0), (0.0, 2.0), (-1.0, 1.0), (-1.0, -1.0)].map(((x, y)) => {
    center.moved(x * half_plot * size, y * row_height / 3.0 * size)
  })
}

// A plot darkens as it gets wet, and turns green as plants drink from it.
pub fn paint_plot(pen: Pen, plot: Plot, soil: Soil, wetness: F64, growth: F64) {
  center = center_of(plot)
  earth = rgb(dry_color(soil)).toward(rgb(0x5a3c2c), 0.06 * scatter(plot, 5) + 0.4 * wetness)
  top = earth.toward(rgb(0x3d6b3a), growth)
  polygon(pen, plot_corners(center.moved(0.0, 4.0), 0.955), top.toward(rgb(0x40200f), 0.42).css())
  polygon(pen, plot_corners(center, 0.955), top.css())
  outline(pen, 1.2, top.toward(rgb(0xfff4dc), 0.3 * (1.0 - growth)).css())
  grain = top.toward(rgb(0x40200f), 0.14).css()
  for speck in 0..7 {
    at = center.around(scatter(plot, speck), 8.0 + 32.0 * scatter(plot, speck + 10))
    match soil {
      :sand => curve(pen, at.moved(-7.0, 0.0), at.moved(0.0, -3.0), at.moved(7.0, 0.0), 1.0, grain)
      :wash => oval(pen, at, 4.2, 2.4, grain)
      else => oval(pen, at, 1.6, 1.1, grain)
    }
  }

  if soil == :rock {
    paint_boulder(pen, center.moved(-8.0, 20.0), between(26.0, 32.0, scatter(plot, 6)))
    paint_boulder(pen, center.moved(22.0, 28.0), 14.0)
  }
}

pub const ink = rgb(0x2b1508)

// A pale edge keeps the name clear on dark ground.
pub fn paint_name(pen: Pen, plot: Plot, size: F64, alpha: F64 = 1.0) {
  at = name_spot(plot)
  pen.font = "600 {size}px system-ui, sans-serif"
  pen.text_align = :center
  pen.line_width = size / 7.0
  pen.stroke_style = rgb(0xfff4dc).css(alpha: 0.45 * alpha)
  pen.stroke_text(plot_name(plot), at.x, at.y, max_width: 38)
  pen.fill_style = ink.css(alpha: alpha)
  pen.fill_text(plot_name(plot), at.x, at.y, max_width: 38)
}

pub const water = rgb(0xb4e2f5)

pub fn paint_drop(pen: Pen, at: Point, size: F64, color: Color) {
  pen.begin_path()
  pen.move_to(at.x, at.y - size * 1.5)
  pen.arc(at.x, at.y + size * 0.3, size, -0.55, 3.69)
  pen.close_path()
  pen.fill_style = color.css()
  pen.fill()
  outline(pen, size * 0.2, color.toward(rgb(0x201020), 0.5).css())
}
