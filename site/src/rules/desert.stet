// Makes the ground that a game is played on.
import random
import ./garden { Bed, Garden }
import ./plots { Plot, column_count, neighbors, places, plot_count }

const rock_count = 3
const west_edge: List<Plot> = [6, 13, 21, 30, 38]

// A dry wash winds from west to east, with loam along its banks and a few rocks out on the sand.
// The same number always gives the same desert.
pub fn desert(number: Int) -> Garden {
  claim never panics
  claim terminates
  claim result.seed_count() == 0 and result.bare_count() >= plot_count - rock_count

  var rng = random.new(number)
  var beds = List.filled(plot_count, Bed { soil: :sand })
  for plot in wash_course(edit rng) {
    invariant every bed in beds { bed.is_bare() }

    beds[plot].soil = :wash
    for bank in neighbors[plot] {
      invariant every bed in beds { bed.is_bare() }

      if beds[bank].soil == :sand and rng.below(4) > 0 { beds[bank].soil = :loam }
    }
  }

  for rocks in 0..rock_count {
    invariant every bed in beds { bed.plant is none }
    invariant beds.count(bed => bed.is_bare()) >= plot_count - rocks

    if sandy_plot(beds, edit rng) is some(plot) { beds[plot].soil = :rock }
  }

  Garden { beds }
}

fn wash_course(edit rng: random.Rng) -> List<Plot> {
  var course = List<Plot>(), next = rng.choice(west_edge)
  while next is some(plot) {
    decreases if next is some(head) { column_count - places[head].column } else { 0 }

    course.push(plot)
    next = rng.choice(neighbors[plot].filter(other => places[other].column > places[plot].column))
  }

  course
}

fn sandy_plot(beds: [Bed], edit rng: random.Rng) -> Plot? {
  var sandy = List<Plot>()
  for plot in 0..plot_count {
    if beds[plot].soil == :sand { sandy.push(plot) }
  }

  rng.choice(sandy)
}
