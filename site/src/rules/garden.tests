import ./helpers { all_of, lily, poppy }

expect [11, 12, 15, 16, 17].map(rain_for) == [:sprinkle, :soaking, :soaking, :downpour, :downpour]
expect Soil.all.map(soil => soil.holds(:sprinkle)) == [0, 1, 2, 3]
expect Soil.all.map(soil => soil.holds(:downpour)) == [0, 4, 5, 6]

test "a seed can't go in a rock, or in a plot that has one" {
  expect all_of(:rock).choices(:marigold).is_empty()
  garden = all_of(:sand).after(:marigold, poppy("D5"))
  expect not garden.allows(:violet, lily("D5"))
  expect garden.choices(:violet).size == 50 * 3
}

test "each gardener has a pouch of their own" {
  var garden = all_of(:sand)
  for name in ["A1", "A2", "A3"] { garden = garden.after(:marigold, lily(name)) }
  expect not garden.allows(:marigold, lily("D5"))
  expect garden.allows(:marigold, poppy("D5")) and garden.allows(:violet, lily("D5"))
}
