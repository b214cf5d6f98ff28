// Paints the plants as they grow. Time is counted in days, so day 1 runs from 0 to 1.
import browser
import math { pi }
import ../rules/bloom { drinker, ironwood_wakes }
import ../rules/garden { Garden, Plant, Seed }
import ../rules/plots { Plot }
import ../rules/soil { Sip }
import ./blossoms { color_of, paint_blossom, paint_petals, paint_tree }
import ./brush { Pen, between, blend, curve, outline, oval, ramp, rgb, scatter }
import ./layout { Point, center_of, flattening, flower_spot, height, horizon, seed_spot, width }
import ./seeds { paint_marker }

// How far this drop's flower has opened. They start one after another, and all finish by nightfall.
pub fn opening(sip: Sip, time: F64) -> F64 {
  start = F64(sip.day - 1) + 0.2 + 0.3 * scatter(sip.from, sip.plant + sip.day)
  ramp(time, start, start + 0.45)
}

// On its day, a root shoots out to the drop, and then fades so that the flowers can be seen.
pub fn paint_root(pen: Pen, garden: Garden, sip: Sip, time: F64) {
  age = time - F64(sip.day - 1)
  if not (0.0 < age < 1.0) { return }
  (from, to) = (center_of(sip.plant), center_of(sip.from).moved(0.0, 20.0))
  length = ramp(age, 0.0, 0.35)
  (across, down) = ((to.x - from.x) * length, (to.y - from.y) * length)
  wander = (scatter(sip.from, sip.plant) - 0.5) * 0.6
  bend = from.moved(across / 2.0 - down * wander, down / 2.0 + across * wander)
  color = color_of(drinker(garden, sip).owner).css(alpha: 1.0 - ramp(age, 0.6, 1.0))
  curve(pen, from, bend, from.moved(across, down), 3.5, color)
}

// Wild grass comes up around the board. It belongs to nobody.
pub fn paint_grass(pen: Pen, time: F64) {
  if time <= 0.0 { return }
  pen.begin_path()
  for tuft in 0..420 {
    nearness = scatter(tuft, 12)
    foot = Point { x: scatter(tuft, 11) * width, y: between(horizon + 8.0, height, nearness) }
    length = between(5.0, 15.0, nearness) * ramp(time, 0.0, 2.0 + 4.0 * scatter(tuft, 13))
    for lean in [-0.5, 0.1, 0.6] {
      pen.move_to(foot.x, foot.y)
      pen.line_to(foot.x + lean * length, foot.y - length * (1.0 - lean * lean))
    }
  }

  outline(pen, 1.6, rgb(0x6f8f45).css(alpha: ramp(time, 0.0, 1.0)))
}

pub fn paint_shade(pen: Pen, tree: Plot, time: F64) {
  for radius in [100.0, 122.0, 144.0] {
    reach = radius * ramp(time, F64(ironwood_wakes) - 0.6, F64(ironwood_wakes))
    oval(pen, center_of(tree), reach, reach * flattening, "rgb(8 30 40 / 0.13)")
  }
}

// How many blossoms a drop's flower has, and how large they are.
table cluster_of(seed: Seed) -> (Int, F64) {
  :poppy    => (3, 12.0)
  :lily     => (1, 25.0)
  :ironwood => (5, 13.0)
}

// `crowd` is how many flowers the plot will have. With few, each grows larger.
pub fn paint_flower(pen: Pen, plant: Plant, sip: Sip, slot: Int, crowd: Int, time: F64) {
  open = opening(sip, time)
  if open == 0.0 { return }

  // A flower swells a little past its size, and settles back.
  swell = (open + 0.45 * (open * pi).sin()) * (0.85 + 0.5 / F64(crowd))
  (at, key) = (flower_spot(sip.from, slot), sip.from * 6 + slot)
  paint_petals(
    pen,
    at,
    7,
    27.0 * swell,
    0.13,
    scatter(key, 0),
    blend(0x3f8a4a, 0x8cb85c, scatter(key, 1)),
  )
  (count, size) = cluster_of(plant.seed)
  for blossom in 0..count {
    variety = scatter(key, blossom + 2)
    spread = if count == 1 { 0.0 } else { F64(count) * between(2.6, 4.4, variety) * swell }
    head = at.around(scatter(key, 0) + F64(blossom) / F64(count), spread).moved(0.0, -4.0 * open)
    paint_blossom(pen, plant, head, size * swell * between(1.12, 0.85, variety), variety)
  }
}

// A seed's marker gives way to its plant. One that never gets a drop stays, faded, where it lay.
pub fn paint_sprouting(pen: Pen, plant: Plant, plot: Plot, first_sip: Sip?, time: F64) {
  grown = first_sip.map(sip => opening(sip, time)) else 0.0
  pen.global_alpha = (1.0 - grown) * (1.0 - 0.5 * ramp(time, 5.0, 7.0))
  paint_marker(pen, plant, seed_spot(plot))
  pen.global_alpha = 1
  if grown == 0.0 { return }
  if plant.seed == :poppy {
    paint_blossom(pen, plant, center_of(plot).moved(0.0, -6.0), 18.0 * grown, 0.1)
  }

  if plant.seed == :ironwood {
    size = grown * between(48.0, 66.0, ramp(time, F64(ironwood_wakes), 7.0))
    paint_tree(pen, plant.owner, center_of(plot).moved(0.0, 22.0), size)
  }
}

// Butterflies come in from the sides on the last days, and settle on the flowers.
pub fn paint_butterflies(pen: Pen, sips: [Sip], time: F64) {
  for index in 0..sips.size by 11 {
    away = 1.0 - ramp(time, 4.5 + 1.5 * scatter(index, 1), 7.0)
    side = if index % 2 == 0 { 1000.0 } else { -1000.0 }
    at = center_of(sips[index].from)
      .moved(side * away + 20.0, ((away * 18.0).sin() * 90.0 - 260.0) * away - 24.0)
    wing = 2.5 + 3.0 * (away * 70.0).cos().abs()
    for across in [-wing, wing] {
      oval(pen, at.moved(across, -3.0), wing, 6.0, "#7fe3ff")
      oval(pen, at.moved(across * 0.7, 5.0), wing * 0.7, 4.0, "#38b6ee")
    }

    oval(pen, at, 1.3, 7.0, "#14202e")
  }
}
