// Makes the ground that a game is played on.
import random
import ./garden { Bed, Garden }
import ./plots { Plot, neighbors, places, plot_count }

const rock_count = 3
const west_edge: List<Plot> = [6, 13, 21, 30, 38]

// A dry wash winds from west to east, with loam along its banks and a few rocks out on the sand.
// The same number always gives the same desert.
pub fn desert(number: Int) -> Garden {
  var rng = random.new(number)
  var beds = List.filled(plot_count, Bed { soil: :sand })
  for plot in wash_course(edit rng) {
    beds[plot].soil = :wash
    for bank in neighbors[plot] {
      if beds[bank].soil == :sand and rng.below(4) > 0 { beds[bank].soil = :loam }
    }
  }

  for _ in 0..rock_count {
    if sandy_plot(beds, edit rng) is some(plot) { beds[plot].soil = :rock }
  }

  Garden { beds }
}

fn wash_course(edit rng: random.Rng) -> List<Plot> {
  var course = List<Plot>(), next = rng.choice(west_edge)
  while next is some(plot) {
    course.push(plot)
    next = rng.choice(neighbors[plot].filter(other => places[other].column > places[plot].column))
  }

  course
}

fn sandy_plot(beds: [Bed], edit rng: random.Rng) -> Plot? {
  var sandy = List<Plot>()
  for plot in 0..plot_count {
    if beds[plot].soil == :sand { sandy.push(plot) }
  }

  rng.choice(sandy)
}
