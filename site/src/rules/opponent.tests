import ./bloom { Score }
import ./desert { desert }
import ./helpers { all_of, ironwood, lily, poppy }
import ./outlook { Plan, likely_seeds }
import ./positions { caught_napping, close_race, tempting_ironwood }
import ./replies { Reply }

// A move that the rules refuse fails the test.
fn duel(number: Int, marigold: Opponent, violet: Opponent) -> Game {
  var game = Game(desert(number), if number % 2 == 0 { :marigold } else { :violet })
  while not game.has_rained() {
    opponent = if game.turn == :marigold { marigold } else { violet }
    game.play(match decide(opponent, game, number * 100 + game.buried) {
      :plant(planting) => :plant(planting)
      :call(_) => :call
    })
  }

  game
}

fn wins_of_twenty(stronger: Opponent, weaker: Opponent) -> Int {
  games = List.filled_by(20, number => duel(number, stronger, weaker))
  games.count(game => game.score().lead_of(:marigold) > 0)
}

test "each opponent usually beats the one below it" {
  set_time_limit(120s)
  (stronger, weaker) = each((Opponent.coyote, Opponent.jackrabbit), (:tortoise, :coyote))
  expect wins_of_twenty(stronger, weaker) > 10
}

// Marigold has three poppies in the open, and violet three lilies with no shade.
fn far_ahead() -> Game {
  var game = Game(all_of(:wash), :marigold)
  for planting in [poppy("B2"), lily("B3"), poppy("D7"), lily("D6"), poppy("F2"), lily("F3")] {
    game.play(:plant(planting))
  }

  game
}

test "every opponent calls when no reply can catch it, and none when most would" {
  opponent = each(Opponent.all)
  var game = Game(all_of(:loam), :marigold)
  for planting in [
    poppy("B2"), ironwood("B3"), poppy("B6"), ironwood("B5"), poppy("F2"), ironwood("F3"),
  ] {
    game.play(:plant(planting))
  }

  expect decide(opponent, game, 1) is :call(verdict) and verdict.upsets == 0
  game.play(:plant(poppy("F6")))
  expect decide(opponent, game, 1) is :plant(_)
}

fn who_gambles(upsets: Int, lead_if_planting: Int) -> List<Opponent> {
  strongest = Reply { first: poppy("A1"), second: poppy("A2"), lead: -1 }
  weighing = Weighing {
    plant: Plan { planting: poppy("A1"), lead: lead_if_planting },
    call: Verdict { tested: 1000, upsets, strongest },
  }

  Opponent.all.filter(opponent => prefers_calling(opponent, weighing))
}

test "who gambles depends on the odds, and on how planting would end" {
  expect who_gambles(10, 5) == [:jackrabbit]
  expect who_gambles(1, -5) == [:jackrabbit, :coyote]
  expect who_gambles(11, -5) == [:coyote]
  expect who_gambles(20, -5) == [:coyote] and who_gambles(20, 0).is_empty()
  expect who_gambles(21, -5).is_empty()
}

test "the stronger opponents answer a call with the best two seeds" {
  opponent = each(Opponent.coyote, Opponent.tortoise)
  var game = far_ahead()
  verdict = test_call(game.garden, :marigold, 0)
  game.play(:call)
  for _ in 0..2 { game.play(:plant(choose_seed(opponent, game, 1))) }
  expect game.score().lead_of(:marigold) == verdict.strongest.lead
}

test "they find the best two seeds in any rain, even if the second seed changes it" {
  (opponent, calls_at) = (each(Opponent.coyote, Opponent.tortoise), each(7, 10, 13, 14, 15))
  var game = Game(desert(calls_at), :marigold)
  while game.buried < calls_at {
    choices = game.garden.choices(game.turn)
    game.play(:plant(choices[game.buried * 37 % choices.size]))
  }

  (caller, verdict) = (game.turn, test_call(game.garden, game.turn, 0))
  game.play(:call)
  for _ in 0..2 { game.play(:plant(choose_seed(opponent, game, 1))) }
  expect game.score().lead_of(caller) == verdict.strongest.lead
}

fn in_first_desert(seeds: [Planting], carried: Score = Score {}) -> Game {
  var game = Game(desert(1), :marigold, carried: carried)
  for planting in seeds { game.play(:plant(planting)) }
  game
}

// What your call would win by at worst, if violet buried this seed.
fn lead_left_by(game: Game, planting: Planting) -> Int {
  test_call(
    game.garden.after(:violet, planting),
    :marigold,
    game.carried_by(:marigold),
  ).strongest.lead
}

test "the tortoise passes over its best seed if that would leave you a sure win" {
  game = in_first_desert(tempting_ironwood())
  expect best_plan(game).planting == ironwood("E4") and lead_left_by(game, ironwood("E4")) == 5
  expect decide(:tortoise, game, each(1, 2)) == :plant(ironwood("F2"))
  expect lead_left_by(game, ironwood("F2")) <= 0
}

test "the tortoise plants for an early rain if no seed for the downpour is safe" {
  game = in_first_desert([
    ironwood("D4"), ironwood("E4"), ironwood("E6"), ironwood("E7"), ironwood("F2"), ironwood("B3"),
    poppy("A3"), lily("D3"), poppy("E3"),
  ])
  likely = likely_seeds(game)
  expect likely.size == 13 and likely[..10].all(planting => lead_left_by(game, planting) > 0)
  expect decide(:tortoise, game, 1) == :plant(poppy("C4")) and lead_left_by(game, poppy("C4")) <= 0
}

test "the tortoise keeps its best seed if that's safe, if none is, or if you can't call yet" {
  doomed: List<Planting> = [
    ironwood("E4"), ironwood("D6"), poppy("D7"), ironwood("C2"), poppy("D3"), ironwood("F3"),
    poppy("G3"),
  ]
  (seeds, is_sure_win_left) =
    each((doomed, true), (doomed[..6] + [lily("A1")], false), (doomed[..3], false))
  game = in_first_desert(seeds)
  best = best_plan(game).planting
  expect decide(:tortoise, game, 1) == :plant(best)
  expect (game.buried >= 5 and lead_left_by(game, best) > 0) == is_sure_win_left
}

// If violet calls, 46 of 3,280 replies would win or tie this game, and the best wins it by 9.
fn race_after(first_game: Score) -> Game { in_first_desert(close_race("F5"), carried: first_game) }

test "the tortoise calls a second game that it may lose, but only if it's sure of the match" {
  sure = race_after(Score { marigold: 106, violet: 116 })
  expect decide(:tortoise, sure, 1) is :call(verdict)
    and (verdict.tested, verdict.upsets, verdict.strongest.lead) == (3280, 0, 1)
  expect decide(:tortoise, race_after(Score { marigold: 107, violet: 116 }), 1) is :plant(_)
}

test "the jackrabbit's risk is that of not winning the match" {
  expect decide(:jackrabbit, race_after(Score {}), 1) is :plant(_)
  expect decide(:jackrabbit, race_after(Score { marigold: 108, violet: 116 }), 1) is :call(verdict)
    and (verdict.upsets, verdict.strongest.lead) == (1, -1)
}

test "the coyote gambles only if it guesses that planting on would lose the match" {
  // It expects to win this game by 19. At these leads, from 1 to 52 of 3,280 pairs would upset it.
  (behind_by, calls) = each((18, false), (19, false), (20, true), (30, true))
  game = in_first_desert(caught_napping(), carried: Score { marigold: behind_by })
  expect best_plan(game).lead == 19 - behind_by
  expect (decide(:coyote, game, 1) is :call(_)) == calls
}

test "the tortoise looks out for a call that's sure of the match" {
  game = in_first_desert(tempting_ironwood(), carried: Score { marigold: 121, violet: 118 })
  expect lead_left_by(game, ironwood("F2")) == 1
  expect decide(:tortoise, game, 1) is :plant(planting) and lead_left_by(game, planting) <= 0
}
