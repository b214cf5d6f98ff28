import ./desert { desert }
import ./helpers { all_of, ironwood, lily, named, poppy }

fn after_opening() -> Game {
  var game = Game(all_of(:sand), :marigold)
  for name in ["A1", "A2", "A3", "A4", "A5", "A6"] {
    expect game.play(:call) fails Refusal.too_early
    game.play(:plant(lily(name)))
  }

  game
}

test "a call gives the rival two moves, and then it rains" {
  var game = after_opening()
  game.play(:call)
  expect game.play(:call) fails Refusal.already_called
  for name in ["D1", "D2"] {
    expect game.turn == :violet and not game.has_rained()
    game.play(:plant(poppy(name)))
  }

  expect game.has_rained()
  expect game.play(:call) fails Refusal.has_rained
  expect game.play(:plant(poppy("D3"))) fails Refusal.has_rained
}

test "the caller alone gets 25 points, and keeps them through the last two seeds" {
  // Lilies with no shade score nothing.
  var game = after_opening()
  expect game.score() == Score {}
  game.play(:call)
  expect game.score() == Score { marigold: 25 }

  // On sand, each of these poppies drinks a drop at home and one from each of six neighbors.
  for name in ["D3", "D7"] { game.play(:plant(poppy(name))) }
  expect game.score() == Score { marigold: 25, violet: 14 }
}

test "a refused seed says why" {
  game = after_opening()
  expect game.refusal(:plant(ironwood("A1"))) == :taken
  expect game.refusal(:plant(lily("D5"))) == :none_left

  var rocky = all_of(:sand)
  rocky.beds[named("D5")].soil = :rock
  expect Game(rocky, :violet).refusal(:plant(poppy("D5"))) == :rock
}

test "whenever the call comes, there's a seed to bury until it rains" (
  number: u8,
  picks: [u8; 17],
) {
  calls_at = each(opening_seeds..=bursting_seeds)
  var game = Game(desert(number), :marigold)
  while not game.has_rained() {
    if game.buried == calls_at { game.play(:call) }
    choices = game.garden.choices(game.turn)
    expect not choices.is_empty()
    game.play(:plant(choices[picks[game.buried] % choices.size]))
  }

  expect game.buried == if calls_at == 16 { 16 } else { calls_at + 2 }
}

test "the soonest rain is the one that a call then brings" {
  calls_at = each(opening_seeds..bursting_seeds)
  var game = Game(desert(1), :marigold)
  var foreseen = List<Rain>()
  while not game.has_rained() {
    if game.buried == calls_at - 1 { foreseen.push(game.soonest_rain(more_seeds: 1)) }
    if game.buried >= calls_at { foreseen.push(game.soonest_rain()) }
    if game.buried == calls_at { game.play(:call) }
    game.play(:plant(game.garden.choices(game.turn)[0]))
  }

  expect foreseen == List.filled(3, game.garden.rain())
}

test "a carried score counts in the total, and not in the game's own score" {
  var game = Game(all_of(:sand), :violet, carried: Score { marigold: 64, violet: 29 })
  game.play(:plant(poppy("D3")))
  expect game.score() == Score { violet: 7 }
  expect game.total() == Score { marigold: 64, violet: 36 }
  expect (game.carried_by(:marigold), game.carried_by(:violet)) == (35, -35)
}
