// Puts the whole picture together.
import browser
import ../rules/garden { Garden, Rain }
import ../rules/plots { plot_count }
import ./brush { Pen }
import ./ground { paint_drop, paint_floor, paint_plot }
import ./layout { Point, drop_spot }
import ./sky { paint_cloud, paint_sky }

pub data Scene { garden: Garden, rain: Rain }

pub fn paint_scene(pen: Pen, scene: Scene) {
  paint_sky(pen, Point { x: 850.0, y: 62.0 }, 0.0)
  paint_cloud(pen, Point { x: 500.0, y: 118.0 }, 0.0, 0.0)
  paint_floor(pen, 0.0)
  for plot in 0..plot_count {
    soil = scene.garden.beds[plot].soil
    paint_plot(pen, plot, soil, 0.0, 0.0)
    for slot in 0..soil.holds(scene.rain) {
      paint_drop(pen, drop_spot(plot, slot, soil.holds(scene.rain)), 5.5, "#bfe6f2", "#4d8ba6")
    }
  }
}
