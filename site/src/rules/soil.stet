// Shares out the soil's water. Nothing else takes any, so whatever the plants reach for, they can't
// drink more than there is.
import ./plots { Plot, plot_count }

// On this day, the plant that's buried at `plant` drinks one whole drop from the plot `from`.
pub data Sip { day: Int, plant: Plot, from: Plot }

// Returns the sips that are drunk, out of those that the plants reach for on one day. A drop can't
// be split and no plant comes first, so a plot that hasn't a drop for each of them serves none.
pub fn serve(reaches: [Sip], edit water: List<Size>) -> List<Sip> {
  require water.size == plot_count
  claim water.size == plot_count
  claim every plot: Plot { water[plot] + drunk_from(result, plot) == (old water)[plot] }

  // A plot serves all who reach for it if it began with a drop for each, and otherwise nobody.
  claim result == reaches.filter(sip => drunk_from(reaches, sip.from) <= (old water)[sip.from])

  var waiting = count_by_plot(reaches), served = List<Sip>()
  for at, sip in reaches {
    // This sip is among those waiting, so a plot with enough for them all has a drop for it.
    invariant every plot: Plot { waiting[plot] >= drunk_from(reaches[at..], plot) }

    // Serving a sip takes one from each side, so a plot is short all day or not at all.
    invariant every plot: Plot {
      water[plot] - waiting[plot] == (old water)[plot] - drunk_from(reaches, plot)
    }

    if waiting[sip.from] <= water[sip.from] {
      waiting[sip.from] -= 1
      water[sip.from] -= 1
      served.push(sip)
    }
  }

  served
}

pub fn drunk_from(sips: [Sip], plot: Plot) -> Int { sips.count(sip => sip.from == plot) }

fn count_by_plot(sips: [Sip]) -> List<Int> {
  claim result.size == plot_count and every plot: Plot { result[plot] == drunk_from(sips, plot) }

  var counts = List.filled(plot_count, 0)
  for sip in sips { counts[sip.from] += 1 }

  counts
}
