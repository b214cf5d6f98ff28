import ./desert { desert }
import ./garden { Planting }
import ./helpers { all_of, ironwood, lily, poppy, sown }

fn drops_by_day(rain: Rain, garden: Garden) -> List<Int> {
  sips = bloom_after(rain, garden)
  List.filled_by(day_count, index => sips.count(sip => sip.day == index + 1))
}

test "a poppy sprouts at once, and then robs its neighbors for two days" {
  garden = sown(all_of(:sand), [poppy("D5")])
  expect drops_by_day(:downpour, garden) == [1, 7, 7, 0, 0, 0, 0]
  expect drops_by_day(:sprinkle, garden) == [1, 6, 0, 0, 0, 0, 0]
}

test "an ironwood wakes late, and spreads two plots wide" {
  garden = sown(all_of(:sand), [ironwood("D5")])
  expect drops_by_day(:sprinkle, garden) == [0, 0, 0, 1, 6, 12, 0]
  expect final_score(garden) == Score { marigold: 38 }
}

test "a poppy can leave an ironwood too dry to wake, but not in a downpour" {
  garden = sown(all_of(:sand), [poppy("D4")], violet: [ironwood("D5")])
  expect score_after(:soaking, garden) == Score { marigold: 14, violet: 0 }

  // The roots can't enter D4, and so never get to D3 behind it.
  expect score_after(:downpour, garden) == Score { marigold: 15, violet: 2 * 17 }
}

test "a lily flowers only in the shade of an ironwood that woke, whoever owns it" {
  lonely = sown(all_of(:loam), [lily("D6")])
  shaded = lonely.after(:violet, ironwood("D5"))
  expect score_after(:downpour, lonely).marigold == 0
  expect score_after(:downpour, shaded).marigold == 15
  expect score_after(:sprinkle, shaded).marigold == 10
  expect score_after(:sprinkle, shaded.after(:violet, poppy("D4"))).marigold == 0
}

test "a plot that hasn't a drop for each plant serves none" {
  garden = sown(all_of(:sand), [poppy("D4")], violet: [poppy("D6")])
  expect score_after(:sprinkle, garden) == Score { marigold: 6, violet: 6 }
  expect score_after(:soaking, garden) == Score { marigold: 13, violet: 13 }
}

// The rules as the page words them, asked of one plant and one plot at a time.
fn plainly_reaches(garden: Garden, drunk: [Sip], sip: Sip) -> Bool {
  Sip { day, plant, from } = sip
  is_next_door = neighbors[plant].has(from)
  match garden.beds[plant].plant?.seed {
    none => false
    some(:poppy) => (from == plant and day <= 3) or (is_next_door and day is 2..=3)
    some(:lily) => from == plant and drunk.any(earlier => {
      drinker(garden, earlier).seed == :ironwood and neighbors[plant].has(earlier.plant)
    })
    some(:ironwood) => {
      if from == plant { return day == 4 }
      day == (if is_next_door { 5 } else { 6 })
        and garden.beds[from].plant is none
        and drunk.any(earlier => earlier.plant == plant and neighbors[from].has(earlier.from))
    }
  }
}

fn plain_bloom(rain: Rain, garden: Garden) -> List<Sip> {
  var drunk = List<Sip>()
  for day in 1..=7 {
    earlier = copy drunk
    for from in 0..plot_count {
      var reaches = List<Sip>()
      for plant in neighbors[from] + two_steps_from[from] + [Plot(from)] {
        sip = Sip { day, plant, from }
        if plainly_reaches(garden, earlier, sip) { reaches.push(sip) }
      }

      left = garden.beds[from].soil.holds(rain) - earlier.count(sip => sip.from == from)
      if reaches.size <= left { drunk.extend(reaches) }
    }
  }

  drunk
}

fn in_order(sips: [Sip]) -> List<Sip> { sips.sorted_by(sip => (sip.day, sip.plant, sip.from)) }

test "the bloom agrees with a plain reading of the rules" (
  number: u8,
  rain: Rain,
  marigold: List<Planting>,
  violet: List<Planting>,
) {
  garden = sown(desert(number), marigold, violet: violet)
  expect in_order(bloom_after(rain, garden)) == in_order(plain_bloom(rain, garden))
}

test "neither a color nor a side of the board is favored" (
  number: u8,
  marigold: List<Planting>,
  violet: List<Planting>,
) {
  garden = sown(desert(number), marigold, violet: violet)
  var beds = garden.beds.reversed()
  for edit bed in beds {
    if edit bed.plant is some(plant) { plant.owner = plant.owner.rival() }
  }

  turned = final_score(Garden { beds })
  expect final_score(garden) == Score { marigold: turned.violet, violet: turned.marigold }
}
