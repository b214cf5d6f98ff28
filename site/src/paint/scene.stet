// Paints the board while seeds are being buried.
import browser
import ../rules/game { bursting_seeds }
import ../rules/garden { Garden, Rain }
import ../rules/plots { Plot, plot_count }
import ./brush { Pen, outline, polygon }
import ./ground { paint_drop, paint_floor, paint_plot, plot_corners }
import ./layout { center_of, drop_spot }
import ./seeds { paint_marker }
import ./sky { afternoon_sun, cloud_base, paint_cloud, paint_sky }

// `latest` is the plot that was just planted.
pub data Scene { garden: Garden, rain: Rain, latest: Plot? }

pub fn paint_scene(pen: Pen, scene: Scene) {
  paint_sky(pen, afternoon_sun, 0.0)
  paint_cloud(pen, cloud_base, F64(scene.garden.seed_count()) / F64(bursting_seeds), 0.0)
  paint_floor(pen, 0.0)
  for plot in 0..plot_count {
    paint_plot(pen, plot, scene.garden.beds[plot].soil, 0.0, 0.0)
  }

  if scene.latest is some(plot) { paint_rim(pen, plot, "#5b2f17") }
  for plot in 0..plot_count {
    if scene.garden.beds[plot].plant is some(plant) { paint_marker(pen, plant, center_of(plot)) }
    paint_drops(pen, scene, plot)
  }
}

fn paint_drops(pen: Pen, scene: Scene, plot: Plot) {
  count = scene.garden.beds[plot].soil.holds(scene.rain)
  for slot in 0..count {
    paint_drop(pen, drop_spot(plot, slot, count), 5.5, "#bfe6f2", "#4d8ba6")
  }
}

pub fn paint_rim(pen: Pen, plot: Plot, color: Str) {
  polygon(pen, plot_corners(center_of(plot), 0.96), "transparent")
  outline(pen, 3.5, color)
}
