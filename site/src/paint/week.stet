// Paints the shower and the seven days after it. A picture depends only on the garden and the time,
// so the days can be gone over in any order.
import browser
import math { pi }
import ../rules/bloom { day_count, drinker, ironwood_wakes }
import ../rules/game { bursting_seeds }
import ../rules/garden { Garden, Rain }
import ../rules/plots { Plot, plot_count }
import ../rules/soil { Sip }
import ./brush { Pen, between, outline, ramp, rgb, scatter }
import ./ground { paint_drop, paint_floor, paint_landmarks, paint_name, paint_plot, water }
import ./layout { Point, drop_spot, height, horizon, width }
import ./meadow { opening }
import ./sky { afternoon_sun, cloud_base, gathering_gloom, paint_cloud, paint_sky }

// The storm takes the time before day 1, which starts at 0.
pub const storm_starts = -2.5

pub fn paint_week(pen: Pen, garden: Garden, sips: [Sip], time: F64, name_size: F64) {
  gloom = between(gathering_gloom, 1.0, ramp(time, storm_starts, -1.9)) - ramp(time, -0.6, 0.0)
  wetness = ramp(time, -1.9, -0.6) * (1.0 - 0.55 * ramp(time, 0.0, F64(day_count)))
  paint_weather(pen, garden.seed_count(), gloom, time)
  paint_floor(pen, max(wetness, gathering_gloom))
  meadow.paint_grass(pen, time)
  paint_landmarks(pen)
  for plot in 0..plot_count {
    open = sips.filter(sip => sip.from == plot).sum(sip => opening(sip, time))
    paint_plot(pen, plot, garden.beds[plot].soil, wetness, min(open, 1.0) * 0.72 + open * 0.045)

    // A name fades as the flowers grow over it.
    paint_name(pen, plot, name_size, alpha: 1.0 - 0.7 * min(open, 1.0))
  }

  paint_plants(pen, garden, sips, time)
  if gloom > 0.0 { paint_storm(pen, garden.rain(), gloom, time) }
}

// Once it has rained the cloud is gone for good, and the sun takes the week to cross the sky.
fn paint_weather(pen: Pen, buried: Int, gloom: F64, time: F64) {
  along = max(time, 0.0) / F64(day_count)
  sun = Point { x: between(240.0, 730.0, along), y: 110.0 - 60.0 * (along * pi).sin() }
  rainbow = ramp(time, -0.5, 0.0) * (1.0 - 0.5 * ramp(time, 1.0, 4.0))
  paint_sky(pen, if time < -1.0 { afternoon_sun } else { sun }, gloom, rainbow: rainbow)
  if time >= 0.0 { return }
  base = cloud_base.moved(0.0, -170.0 * ramp(time, -0.7, 0.0))
  paint_cloud(pen, base, F64(buried) / F64(bursting_seeds), gloom)
}

fn paint_plants(pen: Pen, garden: Garden, sips: [Sip], time: F64) {
  for sip in sips {
    if sip.day == ironwood_wakes { meadow.paint_shade(pen, sip.plant, time) }
    meadow.paint_root(pen, garden, sip, time)
  }

  for plot in 0..plot_count { paint_drinking(pen, garden, plot, sips, time) }
  for plot in 0..plot_count {
    plant = garden.beds[plot].plant else continue
    meadow.paint_sprouting(pen, plant, plot, sips.first_where(sip => sip.plant == plot), time)
  }

  meadow.paint_butterflies(pen, sips, time)
}

// Each drop gathers in the rain, and shrinks away as the flower that drinks it opens. Those
// that nobody drinks dry up on the last day.
fn paint_drinking(pen: Pen, garden: Garden, plot: Plot, sips: [Sip], time: F64) {
  drunk_here = sips.filter(sip => sip.from == plot)
  count = garden.beds[plot].soil.holds(garden.rain())
  for slot in 0..count {
    falls_at = -1.8 + scatter(plot, slot)
    var size = 5.0 * ramp(time, falls_at, falls_at + 0.2) * (1.0 - ramp(time, 6.3, 7.0))
    if drunk_here.get(slot) is some(sip) {
      size *= 1.0 - opening(sip, time)
      meadow.paint_flower(pen, drinker(garden, sip), sip, slot, drunk_here.size, time)
    }

    if size > 0.0 { paint_drop(pen, drop_spot(plot, slot, count), size, water) }
  }
}

fn paint_storm(pen: Pen, rain: Rain, gloom: F64, time: F64) {
  pen.fill_style = rgb(0x1b2340).css(alpha: 0.42 * gloom)
  pen.fill_rect(0, horizon, width, height)
  pen.begin_path()
  for streak in 0..120 * rain.drops {
    cycles = time * 3.2 + scatter(streak, 1)
    fall = cycles - cycles.floor()
    lands = Point { x: scatter(streak, 2) * width, y: between(horizon, height, scatter(streak, 3)) }
    above = (lands.y - 140.0) * (1.0 - fall)
    pen.move_to(lands.x + above * 0.15, lands.y - above)
    pen.line_to(lands.x + above * 0.15 + 4.5, lands.y - above - 30.0)

    // The last drop to land here is still rippling.
    if fall < 0.3 {
      pen.move_to(lands.x + fall * 40.0, lands.y)
      pen.ellipse(lands.x, lands.y, fall * 40.0, fall * 14.0, 0, 0, 2.0 * pi)
    }
  }

  outline(pen, 1.3, water.css(alpha: 0.55 * ramp(gloom, 0.6, 1.0)))
}
