test "a desert has no seeds, three rocks, and a wash" (number: Int) {
  garden = desert(number)
  expect garden.seed_count() == 0
  expect garden.beds.count(bed => bed.soil == :rock) == 3
  expect garden.beds.count(bed => bed.soil == :wash) >= 9
}

expect desert(1) == desert(1) and desert(1) != desert(2)
