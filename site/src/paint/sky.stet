// Paints the sky, the mesas and the one cloud.
import browser
import math { pi }
import ./brush { Pen, between, blend, disc, outline, oval, polygon, rgb, scatter }
import ./layout { Point, horizon, width }

pub const afternoon_sun = Point { x: 880.0, y: 62.0 }
pub const cloud_base = Point { x: 500.0, y: 124.0 }

// The sky is already this dark for the last two seeds.
pub const gathering_gloom = 0.35

// Each ridge is a list of distances from the left and heights above the horizon.
const far_ridge = [
  (0, 44), (60, 58), (130, 40), (230, 30), (300, 46), (380, 26), (470, 34), (560, 18), (650, 40),
  (720, 30), (830, 56), (920, 38), (1000, 50),
]

const near_ridge = [
  (0, 22), (28, 40), (38, 88), (52, 94), (138, 92), (150, 50), (172, 38), (180, 72), (192, 74),
  (199, 32), (250, 8), (420, 3), (700, 5), (772, 24), (782, 62), (800, 64), (808, 30), (850, 20),
  (880, 38), (890, 76), (975, 80), (1000, 72),
]

// `gloom` goes from 0 under a clear sky to 1 in the storm.
pub fn paint_sky(pen: Pen, sun: Point, gloom: F64, rainbow: F64 = 0.0) {
  air = pen.create_linear_gradient(0, 0, 0, horizon)
  air.add_color_stop(0, blend(0x4f9fc4, 0x1f2740, gloom))
  air.add_color_stop(0.6, blend(0xb5d6d2, 0x46506e, gloom))
  air.add_color_stop(1, blend(0xffd9a0, 0x7b7890, gloom))
  pen.fill_style = air
  pen.fill_rect(0, 0, width, horizon + 1.0)

  for (radius, alpha) in [(64.0, 0.12), (42.0, 0.25), (26.0, 1.0)] {
    disc(pen, sun, radius, rgb(0xfff6d6).css(alpha: alpha * (1.0 - gloom)))
  }

  paint_rainbow(pen, rainbow)
  paint_ridge(pen, far_ridge, blend(0xd6a79c, 0x5d5872, gloom))
  paint_ridge(pen, near_ridge, blend(0xb9694c, 0x4a3a48, gloom))
}

fn paint_rainbow(pen: Pen, strength: F64) {
  for band, color in [0xff5a5a, 0xffa63d, 0xfff06a, 0x6fe08a, 0x5aa9ff, 0xa474ff] {
    pen.begin_path()
    pen.arc(width / 2.0, 520, 500 - band * 8, -pi, 0)
    outline(pen, 8.0, rgb(color).css(alpha: 0.5 * strength))
  }
}

fn paint_ridge(pen: Pen, ridge: [(Int, Int)], color: Str) {
  var points = ridge.map(((x, rise)) => Point { x: F64(x), y: horizon - F64(rise) })
  points.extend([Point { x: width, y: horizon + 1.0 }, Point { x: 0.0, y: horizon + 1.0 }])
  polygon(pen, points, color)
}

// `swell` goes from 0 for a wisp to 1 for a cloud that's about to burst.
pub fn paint_cloud(pen: Pen, base: Point, swell: F64, gloom: F64) {
  reach = between(50.0, 230.0, swell) + 330.0 * gloom
  rise = between(20.0, 50.0, swell) + 34.0 * gloom
  darkness = max(swell * swell * 0.6, gloom)
  paint_puffs(pen, base, reach, rise, blend(0xd9dcea, 0x232a44, darkness))
  paint_puffs(
    pen,
    base.moved(-4.0, -7.0),
    reach * 0.94,
    rise * 0.92,
    blend(0xf4f1f4, 0x3c4564, darkness),
  )
  paint_puffs(
    pen,
    base.moved(-12.0, -rise * 0.5),
    reach * 0.62,
    rise * 0.7,
    blend(0xffffff, 0x5a6484, darkness),
  )
}

fn paint_puffs(pen: Pen, base: Point, reach: F64, rise: F64, color: Str) {
  oval(pen, base.moved(0.0, -rise * 0.25), reach * 1.05, rise * 0.36, color)
  for puff in -6..=6 {
    along = F64(puff) / 6.0
    radius = rise * (1.0 - 0.55 * along.abs()) * between(0.7, 1.1, scatter(puff, 3))
    oval(pen, base.moved(along * reach, -radius * 0.9), radius * 1.3, radius, color)
  }
}
