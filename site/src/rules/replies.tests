import ./helpers { all_of, ironwood, lily, named, poppy, sown }

// Only a row of five plots isn't rock, which is few enough to work out by hand.
fn strip() -> Garden {
  var garden = all_of(:rock)
  for name in ["D1", "D2", "D3", "D5", "D7"] { garden.beds[named(name)].soil = :wash }
  garden
}

test "every pair of plots is tested with every pair of seeds" {
  expect test_call(all_of(:sand), :marigold, 0).tested == (51 * 50 / 2) * 9
}

test "the last seed of a kind can't be buried twice" {
  garden = sown(all_of(:sand), [], violet: [ironwood("A1"), ironwood("G6")])
  expect test_call(garden, :marigold, 0).tested == (49 * 48 / 2) * 8
}

test "a tie counts as an upset" {
  // Marigold's poppies score 4 each, the ironwood 2 and the call 25. Two lone poppies score only 6.
  safe = test_call(sown(strip(), [poppy("D1"), ironwood("D2"), poppy("D3")]), :marigold, 0)
  expect (safe.tested, safe.upsets, safe.strongest.lead) == (9, 0, 29)
  expect (safe.strongest.first, safe.strongest.second) == (poppy("D5"), poppy("D7"))

  // Violet's ironwood and the lily in its shade score 17, and the far ironwood 2. With two lone
  // poppies, that's just what the call is worth.
  var garden = strip()
  garden.beds[named("D9")].soil = :wash
  garden.beds[named("D3")].soil = :rock
  garden = sown(garden, [], violet: [lily("D1"), ironwood("D2"), ironwood("D9")])
  tied = test_call(garden, :marigold, 0)
  expect (tied.tested, tied.upsets, tied.strongest.lead) == (8, 1, 0)
}

test "a carried lead is added to every reply, and a tied match is an upset" {
  garden = sown(strip(), [poppy("D1"), ironwood("D2"), poppy("D3")])
  (carried, upsets, lead) = each((5, 0, 34), (-28, 0, 1), (-29, 1, 0), (-35, 9, -6))
  verdict = test_call(garden, :marigold, carried)
  expect (verdict.tested, verdict.upsets, verdict.strongest.lead) == (9, upsets, lead)
}
