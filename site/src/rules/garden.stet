// A garden is a desert and the seeds that lie in it. It doesn't record when each was buried or who
// called the rain, so neither of those can change the bloom.
import json { Json }
import ./plots { Plot, plot_count }

pub type Gardener = marigold | violet
pub Gardener is Json

pub fn Gardener.rival(self) -> Gardener {
  claim result != self

  if self == :marigold { :violet } else { :marigold }
}

// Each drop that a plant drinks opens one flower, which scores the plant's `worth`.
pub table Seed | title: Str   | worth: Int | in_pouch: Int {
  poppy        | "Poppy"      | 1          | 4
  lily         | "Ghost lily" | 5          | 3
  ironwood     | "Ironwood"   | 2          | 3
}

pub Seed is Json

pub type Soil = rock | sand | loam | wash

// The cloud swells as seeds are buried, and gives this rain once there are `from_seeds` of them.
pub table Rain | title: Str | drops: Int | from_seeds: Int {
  sprinkle     | "Sprinkle" | 1          | 0
  soaking      | "Soaking"  | 2          | 12
  downpour     | "Downpour" | 4          | 16
}

pub fn rain_for(seed_count: Int) -> Rain {
  if seed_count >= Rain.downpour.from_seeds { return :downpour }
  if seed_count >= Rain.soaking.from_seeds { :soaking } else { :sprinkle }
}

// How many whole drops a plot of this soil holds after the rain.
pub fn Soil.holds(self, rain: Rain) -> Size {
  match self {
    :rock => 0
    :sand => rain.drops
    :loam => rain.drops + 1
    :wash => rain.drops + 2
  }
}

pub data Plant { seed: Seed, owner: Gardener }

pub data Planting { seed: Seed, plot: Plot }
pub Planting is Json

pub data Bed { soil: Soil, plant: Plant? = none }

pub fn Bed.is_bare(self) -> Bool { @soil != :rock and @plant is none }

pub data Garden { beds: List<Bed> } where beds.size == plot_count

pub fn Garden.seed_count(self) -> Int { @beds.count(bed => bed.plant is not none) }

// The rain that falls on these seeds, if no more are buried.
pub fn Garden.rain(self) -> Rain { rain_for(@seed_count()) }

pub fn Garden.left_in_pouch(self, owner: Gardener, seed: Seed) -> Int {
  seed.in_pouch - @beds.count(bed => bed.plant == Plant { seed, owner })
}

pub spec fn Garden.buried_by(self, owner: Gardener) -> Int {
  @beds.count(bed => bed.plant?.owner == owner)
}

pub fn Garden.bare_count(self) -> Int { @beds.count(bed => bed.is_bare()) }

// How many seeds of all kinds each gardener starts with.
const pouch_size = Seed.all.sum(seed => seed.in_pouch)

// Whether this gardener has this many more seeds, and there are plots for them.
pub spec fn Garden.can_take(self, owner: Gardener, seeds: Int) -> Bool {
  @bare_count() >= seeds and @buried_by(owner) + seeds <= pouch_size
}

pub fn Garden.allows(self, owner: Gardener, planting: Planting) -> Bool {
  @beds[planting.plot].is_bare() and @left_in_pouch(owner, planting.seed) > 0
}

pub fn Garden.after(self, owner: Gardener, planting: Planting) -> Garden {
  // The seed goes in its plot, and nothing else changes.
  claim every plot: Plot {
    result.beds[plot]
      == if plot == planting.plot {
        Bed { soil: @beds[plot].soil, plant: Plant { seed: planting.seed, owner } }
      } else {
        @beds[plot]
      }
  }

  claim if @beds[planting.plot].is_bare() {
    result.seed_count() == @seed_count() + 1
      and result.bare_count() == @bare_count() - 1
      and result.buried_by(owner) == @buried_by(owner) + 1
      and result.buried_by(owner.rival()) == @buried_by(owner.rival())
  }

  var beds = copy @beds
  beds[planting.plot].plant = Plant { seed: planting.seed, owner }
  Garden { beds }
}

// Everything that this gardener could bury next.
pub fn Garden.choices(self, owner: Gardener) -> List<Planting> {
  claim every planting: Planting { result.has(planting) == @allows(owner, planting) }
  claim result.all_distinct(planting => planting)
  claim if @can_take(owner, 1) { not result.is_empty() }

  prove if @can_take(owner, 1) { @allows(owner, @some_choice(owner)) }
  all_plantings().filter(planting => @allows(owner, planting))
}

// Names one allowed seed, to show that there is one.
pub spec fn Garden.some_choice(self, owner: Gardener) -> Planting {
  claim if @can_take(owner, 1) { @allows(owner, result) } by { adds_up_by_kind(@beds, owner) }

  Planting {
    seed: Seed.all.first_where(seed => @left_in_pouch(owner, seed) > 0) else :poppy,
    plot: @beds.find_where(bed => bed.is_bare()) else 0,
  }
}

proof fn adds_up_by_kind(beds: [Bed], owner: Gardener) {
  claim beds.count(bed => bed.plant?.owner == owner)
    == beds.count(bed => bed.plant == Plant { seed: :poppy, owner })
      + beds.count(bed => bed.plant == Plant { seed: :lily, owner })
      + beds.count(bed => bed.plant == Plant { seed: :ironwood, owner })
}

fn all_plantings() -> List<Planting> {
  claim every planting: Planting { result.has(planting) }
  claim result.all_distinct(planting => planting)

  var found = List<Planting>()
  for plot in 0..plot_count {
    for seed in Seed.all { found.push(Planting { seed, plot }) }
  }

  found
}
