// Paints one blossom or one tree. A plant's shape tells its kind, and its color tells its owner.
import browser
import math { tau }
import ../rules/garden { Gardener, Plant }
import ./brush { Color, Pen, between, curve, disc, oval, rgb, scatter }
import ./layout { Point }

pub fn color_of(owner: Gardener) -> Color {
  rgb(if owner == :marigold { 0xff9410 } else { 0x9247e6 })
}

// `shade` picks among the owner's tints, from 0 for the deepest to 1 for the palest.
fn tint_of(owner: Gardener, shade: F64) -> Color {
  color_of(owner).toward(rgb(if owner == :marigold { 0xffe04a } else { 0xe6a3ff }), shade)
}

// The blossom is turned and tinted by `variety`, from 0 to 1, so that no two look the same.
pub fn paint_blossom(pen: Pen, plant: Plant, at: Point, size: F64, variety: F64) {
  tint = tint_of(plant.owner, variety)
  match plant.seed {
    :poppy => {
      paint_petals(pen, at, 4, size, 0.52, variety, tint_of(plant.owner, variety * 0.7).css())
      disc(pen, at, size * 0.42, color_of(plant.owner).toward(rgb(0x8c1020), 0.35).css())
      disc(pen, at, size * 0.18, "#3a1626")
    }
    :lily => {
      paint_petals(pen, at, 6, size, 0.19, variety, "#fffaf0")
      paint_petals(pen, at, 6, size * 0.62, 0.17, variety, color_of(plant.owner).css())
      disc(pen, at, size * 0.13, "#fff3a8")
    }
    :ironwood => {
      paint_petals(pen, at, 9, size, 0.14, variety, tint.css())
      disc(pen, at, size * 0.24, "#fff6d6")
    }
  }
}

pub fn paint_petals(
  pen: Pen,
  at: Point,
  count: Int,
  size: F64,
  breadth: F64,
  turns: F64,
  color: Str,
) {
  pen.begin_path()
  for petal in 0..count {
    angle = (turns + F64(petal) / F64(count)) * tau
    middle = at.moved(angle.cos() * size / 2.0, angle.sin() * size / 2.0)
    pen.move_to(at.x, at.y)
    pen.ellipse(middle.x, middle.y, size / 2.0, size * breadth, angle, 0, tau)
  }

  pen.fill_style = color
  pen.fill()
}

const boughs = [(-0.55, -0.72), (0.55, -0.76), (-0.25, -1.0), (0.27, -1.02), (0.0, -0.8)]

pub fn paint_tree(pen: Pen, owner: Gardener, foot: Point, size: F64) {
  crowns = boughs.map(((x, y)) => foot.moved(x * size, y * size))
  for crown in crowns {
    curve(pen, foot, foot.moved(0.0, -size * 0.45), crown, size * 0.1, "#3d2618")
  }

  for crown in crowns { oval(pen, crown, size * 0.42, size * 0.27, "#174430") }
  for crown in crowns {
    oval(pen, crown.moved(-size * 0.03, -size * 0.06), size * 0.36, size * 0.2, "#2c7048")
  }

  for bud in 0..30 {
    at = crowns[bud % crowns.size].around(
      scatter(bud, 7),
      size * between(0.05, 0.3, scatter(bud, 8)),
    )
    disc(pen, at, size * 0.05, tint_of(owner, scatter(bud, 9)).css())
  }
}
