// Paints the board while seeds are being buried.
import browser
import ../rules/bloom { Score, drinker }
import ../rules/game { bursting_seeds }
import ../rules/garden { Garden, Rain }
import ../rules/plots { Plot, plot_count }
import ../rules/soil { Sip }
import ../words { signed }
import ./blossoms { color_of }
import ./brush { Pen, outline, polygon }
import ./ground {
  ink, paint_drop, paint_floor, paint_landmarks, paint_name, paint_plot, plot_corners, water,
}
import ./layout { center_of, drop_spot, seed_spot }
import ./seeds { paint_marker }
import ./sky { afternoon_sun, cloud_base, gathering_gloom, paint_cloud, paint_sky }

pub data Scene {
  // This includes the seed that's held over the cursor, though `buried` doesn't count that one.
  garden: Garden,
  buried: Int,
  is_rain_near: Bool,
  rain: Rain,
  forecast: List<Sip>,
  just_planted: Plot?,
  cursor: Plot?,
  change: Score?,
}

pub fn paint_scene(pen: Pen, scene: Scene, name_size: F64) {
  gloom = if scene.is_rain_near { gathering_gloom } else { 0.0 }
  paint_sky(pen, afternoon_sun, gloom)
  paint_cloud(pen, cloud_base, F64(scene.buried) / F64(bursting_seeds), gloom)
  paint_floor(pen, gloom)
  paint_landmarks(pen)
  for plot in 0..plot_count {
    paint_plot(pen, plot, scene.garden.beds[plot].soil, 0.0, 0.0)
  }

  if scene.just_planted is some(plot) { paint_rim(pen, plot, "#5b2f17") }
  if scene.cursor is some(plot) { paint_rim(pen, plot, "white") }
  for plot in 0..plot_count {
    paint_name(pen, plot, name_size)
    if scene.garden.beds[plot].plant is some(plant) { paint_marker(pen, plant, seed_spot(plot)) }
    paint_drops(pen, scene, plot)
  }

  if scene.cursor is some(plot) and scene.change is some(change) { paint_change(pen, plot, change) }
}

// Each drop has the color of whoever would drink it, and those of the cursor's seed stand out.
fn paint_drops(pen: Pen, scene: Scene, plot: Plot) {
  count = scene.garden.beds[plot].soil.holds(scene.rain)
  sips = scene.forecast.filter(sip => sip.from == plot)
  for slot in 0..count {
    at = drop_spot(plot, slot, count)
    if sips.get(slot) is some(sip) {
      color = color_of(drinker(scene.garden, sip).owner)
      paint_drop(pen, at, if scene.cursor == sip.plant { 7.6 } else { 6.6 }, color)

      // Marigold is as bright as loam, so it takes a rim to set the drop off.
      outline(pen, 2.0, if scene.cursor == sip.plant { "white" } else { ink.css() })
    } else {
      paint_drop(pen, at, 4.8, water)
    }
  }
}

fn paint_rim(pen: Pen, plot: Plot, color: Str) {
  polygon(pen, plot_corners(center_of(plot), 0.96), "rgb(255 255 255 / 0.12)")
  outline(pen, 3.5, color)
}

fn paint_change(pen: Pen, plot: Plot, change: Score) {
  at = center_of(plot).moved(0.0, -86.0)
  polygon(pen, [at.moved(-6.0, 12.0), at.moved(0.0, 34.0), at.moved(6.0, 12.0)], "#22160f")
  pen.begin_path()
  pen.round_rect(at.x - 54.0, at.y - 17.0, 108, 34, 17)
  pen.fill()
  pen.font = "bold 20px system-ui, sans-serif"
  pen.text_align = :center
  for (points, across, color) in [
    (change.marigold, -24.0, "#ffb347"),
    (change.violet, 24.0, "#c79bff"),
  ] {
    pen.fill_style = color
    pen.fill_text(signed(points), at.x + across, at.y + 7.0, max_width: 44)
  }
}
