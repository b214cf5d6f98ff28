import ./garden { Bed, Garden, Planting, Soil }
import ./plots { Plot, plot_count, plot_name }

pub fn named(name: Str) -> Plot {
  for plot in 0..plot_count {
    if plot_name(plot) == name { return plot }
  }

  panic("no plot has that name")
}

pub fn all_of(soil: Soil) -> Garden { Garden { beds: List.filled(plot_count, Bed { soil }) } }

pub fn poppy(name: Str) -> Planting { Planting { seed: :poppy, plot: named(name) } }
pub fn lily(name: Str) -> Planting { Planting { seed: :lily, plot: named(name) } }
pub fn ironwood(name: Str) -> Planting { Planting { seed: :ironwood, plot: named(name) } }

pub fn sown(take ground: Garden, marigold: [Planting], violet: [Planting] = []) -> Garden {
  for planting in marigold { ground = ground.after(:marigold, planting) }
  for planting in violet { ground = ground.after(:violet, planting) }
  ground
}
