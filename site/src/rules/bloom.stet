// Works out the week after the rain: what each plant reaches for each day, and what that scores.
import ./garden { Garden, Gardener, Plant, Rain, Soil, rain_for }
import ./plots { Plot, neighbors, plot_count, two_steps_from }
import ./soil { Sip, drunk_from, serve }

pub const day_count = 7
pub const last_poppy_day = 3
pub const ironwood_wakes = 4
pub const call_bonus = 25

// These two are README.md's figures. They don't use the game's tables, so a slip in those breaks
// the claims on `bloom`.
spec fn rain_due(seed_count: Int) -> Rain {
  if seed_count < 12 { :sprinkle } else if seed_count < 16 { :soaking } else { :downpour }
}

spec fn drops_left_by(rain: Rain, soil: Soil) -> Int {
  on_sand = match rain {
    :sprinkle => 1
    :soaking => 2
    :downpour => 4
  }

  match soil {
    :rock => 0
    :sand => on_sand
    :loam => on_sand + 1
    :wash => on_sand + 2
  }
}

claim every rain: Rain, soil: Soil { soil.holds(rain) == drops_left_by(rain, soil) }

// So the rain that the page shows is the one that `bloom` drinks from.
claim every garden: Garden { garden.rain() == rain_due(garden.seed_count()) }

// README.md's table of seeds: whether the plant reaches for this drop, in a week with these sips.
spec fn is_in_reach(garden: Garden, week: [Sip], sip: Sip) -> Bool {
  match garden.beds[sip.plant].plant?.seed {
    none => false
    some(:poppy) => poppy_reaches(sip)
    some(:lily) => lily_reaches(garden, week, sip)
    some(:ironwood) => ironwood_reaches(garden, week, sip)
  }
}

spec fn poppy_reaches(sip: Sip) -> Bool {
  Sip { day, plant, from } = sip
  (from == plant and 1 <= day <= 3) or (neighbors[plant].has(from) and 2 <= day <= 3)
}

spec fn lily_reaches(garden: Garden, week: [Sip], sip: Sip) -> Bool {
  is_shaded = any waking in week {
    waking.day == 4
      and garden.beds[waking.plant].plant?.seed == :ironwood
      and neighbors[sip.plant].has(waking.plant)
  }

  is_shaded and sip.from == sip.plant and 5 <= sip.day <= 7
}

spec fn ironwood_reaches(garden: Garden, week: [Sip], sip: Sip) -> Bool {
  Sip { day, plant, from } = sip
  if day == 4 { return from == plant }
  is_due =
    (day == 5 and neighbors[plant].has(from)) or (day == 6 and two_steps_from[plant].has(from))
  is_due and garden.beds[from].is_bare() and any tip in week {
    tip.day == day - 1 and tip.plant == plant and neighbors[tip.from].has(from)
  }
}

// Every drop that's drunk after the shower, in the order of the days.
pub fn bloom(garden: Garden) -> List<Sip> {
  spec rain = rain_due(garden.seed_count())

  // The number of seeds decides which rain falls, and it blooms just as its forecast did.
  claim result == bloom_after(rain, garden)

  // Plants never drink more whole drops from a plot than that rain left there.
  claim every plot: Plot {
    drunk_from(result, plot) <= drops_left_by(rain, garden.beds[plot].soil)
  }

  bloom_after(rain_for(garden.seed_count()), garden)
}

// The same for any rain, which a forecast needs.
pub fn bloom_after(rain: Rain, garden: Garden) -> List<Sip> {
  claim never panics
  claim terminates
  claim every sip in result { garden.beds[sip.plant].plant is not none }

  // Plants never drink more whole drops from a plot than its soil holds.
  claim every plot: Plot {
    drunk_from(result, plot) <= garden.beds[plot].soil.holds(rain)
  }

  // No plant drinks on the wrong day or out of its reach, and no lily drinks out of the shade.
  claim every sip in result { is_in_reach(garden, result, sip) }

  var water = garden.beds.map(bed => bed.soil.holds(rain))
  var sips = List<Sip>(), yesterday = List<Sip>(), trees = List<Plot>()
  for day in 1..=day_count {
    // Every drop that fell is either still in the soil or has been drunk.
    invariant every plot: Plot {
      water[plot] + drunk_from(sips, plot) == garden.beds[plot].soil.holds(rain)
    }

    invariant every sip in sips { sip.day < day and is_in_reach(garden, sips, sip) }
    invariant recalls(garden, sips, day, yesterday, trees)

    today = serve(reaches_on(day, garden, yesterday, trees), edit water)
    if day == ironwood_wakes { trees = today.map(sip => sip.plant) }
    sips.extend(today)
    yesterday = today
  }

  sips
}

// What a day is told of the week so far is true, and is all that it needs.
spec fn recalls(garden: Garden, so_far: [Sip], day: Int, yesterday: [Sip], trees: [Plot]) -> Bool {
  (every sip: Sip {
    yesterday.has(sip) == (so_far.has(sip) and sip.day == day - 1)
  })
    and (every tree: Plot {
      trees.has(tree) == any sip in so_far { sip.day == 4 and sip.plant == tree }
    })
    and every tree in trees { day > 4 and garden.beds[tree].plant?.seed == :ironwood }
}

// `trees` has the ironwoods that have woken, which are what casts shade.
fn reaches_on(day: Int, garden: Garden, yesterday: [Sip], trees: [Plot]) -> List<Sip> {
  claim every sip in result { garden.beds[sip.plant].plant is not none }
  claim every so_far: List<Sip> {
    if 1 <= day <= day_count and recalls(garden, so_far, day, yesterday, trees) {
      every sip in result { sip.day == day and is_in_reach(garden, so_far, sip) }
    }
  }

  var reaches = List<Sip>()
  for plot in 0..plot_count {
    plant = garden.beds[plot].plant else continue
    home = Sip { day, plant: plot, from: plot }
    match plant.seed {
      :poppy => reach_as_poppy(home, edit reaches)
      :ironwood => reach_as_ironwood(home, garden, yesterday, edit reaches)
      :lily => if trees.any(tree => neighbors[plot].has(tree)) { reaches.push(home) }
    }
  }

  reaches
}

// A poppy drinks at home from the first day, and robs all its neighbors from the second.
fn reach_as_poppy(home: Sip, edit reaches: List<Sip>) {
  if home.day > last_poppy_day { return }
  reaches.push(home)
  if home.day == 1 { return }
  for from in neighbors[home.plant] { reaches.push(Sip { ..home, from }) }
}

// An ironwood drinks at home to wake. On each of the next two days its roots go a step farther,
// into bare plots, from wherever it drank the day before.
fn reach_as_ironwood(home: Sip, garden: Garden, yesterday: [Sip], edit reaches: List<Sip>) {
  steps = home.day - ironwood_wakes
  if steps == 0 { reaches.push(home) }
  if steps is not 1..=2 { return }

  tips = yesterday.filter(sip => sip.plant == home.plant)
  ring = if steps == 1 { neighbors[home.plant][..] } else { two_steps_from[home.plant][..] }
  for from in ring {
    if garden.beds[from].is_bare() and tips.any(tip => neighbors[tip.from].has(from)) {
      reaches.push(Sip { ..home, from })
    }
  }
}

pub data Score { marigold: Int = 0, violet: Int = 0 }

// No game can score this much, and two such scores add up without overflowing.
pub const beyond_any_score = 1 << 60

// How far ahead a gardener finished an earlier game, or behind if it's negative.
pub type Lead = Int where -beyond_any_score <= it <= beyond_any_score

pub spec fn Score.is_possible(self) -> Bool {
  0 <= @marigold <= beyond_any_score and 0 <= @violet <= beyond_any_score
}

pub fn Score.of(self, gardener: Gardener) -> Int {
  if gardener == :marigold { @marigold } else { @violet }
}

// It's negative for the gardener who's behind.
pub fn Score.lead_of(self, gardener: Gardener) -> Int {
  require @marigold >= 0 and @violet >= 0
  claim never panics
  claim result == if gardener == :marigold { @marigold - @violet } else { @violet - @marigold }

  @of(gardener) - @of(gardener.rival())
}

pub fn Score.plus(self, other: Score) -> Score {
  Score { marigold: @marigold + other.marigold, violet: @violet + other.violet }
}

// `caller` is none if nobody has called, as when the cloud bursts by itself.
pub fn Score.with_bonus(self, caller: Gardener?) -> Score {
  claim every gardener: Gardener {
    result.of(gardener) == @of(gardener) + if caller == gardener { 25 } else { 0 }
  }

  match caller {
    none => self
    some(:marigold) => Score { ..self, marigold: @marigold + call_bonus }
    some(:violet) => Score { ..self, violet: @violet + call_bonus }
  }
}

// Each drop scores for whoever buried the plant that drank it, by README.md's figures.
spec fn points_for(gardener: Gardener, plant: Plant?) -> Int {
  Plant { seed, owner } = plant else return 0
  if owner != gardener { return 0 }
  match seed {
    :poppy => 1
    :lily => 5
    :ironwood => 2
  }
}

spec fn is_score_of(garden: Garden, sips: [Sip], total: Score) -> Bool {
  total.marigold == sips.sum(sip => points_for(:marigold, garden.beds[sip.plant].plant))
    and total.violet == sips.sum(sip => points_for(:violet, garden.beds[sip.plant].plant))
}

pub fn score(garden: Garden, sips: [Sip]) -> Score {
  claim is_score_of(garden, sips, result)

  var total = Score {}
  for sip in sips {
    Plant { seed, owner } = drinker(garden, sip)
    if owner == :marigold { total.marigold += seed.worth } else { total.violet += seed.worth }
  }

  total
}

pub fn drinker(garden: Garden, sip: Sip) -> Plant {
  garden.beds[sip.plant].plant else panic("only a plant can drink")
}

pub fn final_score(garden: Garden) -> Score {
  claim never panics
  claim result.marigold >= 0 and result.violet >= 0
  claim is_score_of(garden, bloom(garden), result)

  score(garden, bloom(garden))
}

pub fn score_after(rain: Rain, garden: Garden) -> Score {
  claim never panics
  claim result.marigold >= 0 and result.violet >= 0
  claim is_score_of(garden, bloom_after(rain, garden), result)

  score(garden, bloom_after(rain, garden))
}

// Each plot has the same soil and the same kind of seed, whoever buried it.
pub spec fn are_sown_alike(one: Garden, other: Garden) -> Bool {
  every plot: Plot {
    one.beds[plot].soil == other.beds[plot].soil
      and one.beds[plot].plant?.seed == other.beds[plot].plant?.seed
  }
}

// Who owns a plant decides only who scores it, and never what it drinks.
pub proof fn bloom_ignores_owners(one: Garden, other: Garden) {
  require are_sown_alike(one, other)
  claim bloom(one) == bloom(other)

  week_ignores_owners(rain_due(one.seed_count()), one, other)
}

proof fn week_ignores_owners(rain: Rain, one: Garden, other: Garden) {
  require are_sown_alike(one, other)
  claim bloom_after(rain, one) == bloom_after(rain, other)

  prove every day: Int, yesterday: List<Sip>, trees: List<Plot> {
    if 1 <= day <= day_count {
      reaches_on(day, one, yesterday, trees) == reaches_on(day, other, yesterday, trees)
    }
  } by {
    day_ignores_owners(day, one, other, yesterday, trees)
  }

  // Each day starts alike in both gardens, and so ends alike.
  prove every days in 0..=day_count {
    bloom_after.given(rain, one).after(days).water
        == bloom_after.given(rain, other).after(days).water
      and bloom_after.given(rain, one).after(days).sips
        == bloom_after.given(rain, other).after(days).sips
      and bloom_after.given(rain, one).after(days).trees
        == bloom_after.given(rain, other).after(days).trees
      and bloom_after.given(rain, one).after(days).yesterday
        == bloom_after.given(rain, other).after(days).yesterday
  }
}

proof fn day_ignores_owners(day: Int, one: Garden, other: Garden, yesterday: [Sip], trees: [Plot]) {
  require are_sown_alike(one, other), 1 <= day <= day_count
  claim reaches_on(day, one, yesterday, trees) == reaches_on(day, other, yesterday, trees)

  // Naming the two runs has the prover compare their loops, and not just use their claims.
  prove reaches_on.given(day, one, yesterday, trees).after(0).reaches
    == reaches_on.given(day, other, yesterday, trees).after(0).reaches
}
