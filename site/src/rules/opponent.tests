import ./desert { desert }
import ./helpers { all_of, ironwood, lily, poppy }
import ./outlook { Plan }
import ./replies { Reply }

// A move that the rules refuse fails the test.
fn duel(number: Int, marigold: Opponent, violet: Opponent) -> Game {
  var game = Game(desert(number), if number % 2 == 0 { :marigold } else { :violet })
  while not game.has_rained() {
    opponent = if game.turn == :marigold { marigold } else { violet }
    game.play(match decide(opponent, game, number * 100 + game.buried) {
      :plant(planting) => :plant(planting)
      :call(_) => :call
    })
  }

  game
}

fn wins_of_twenty(stronger: Opponent, weaker: Opponent) -> Int {
  games = List.filled_by(20, number => duel(number, stronger, weaker))
  games.count(game => game.score().lead_of(:marigold) > 0)
}

test "each opponent usually beats the one below it" {
  set_time_limit(120s)
  (stronger, weaker) = each((Opponent.coyote, Opponent.jackrabbit), (:tortoise, :coyote))
  expect wins_of_twenty(stronger, weaker) > 10
}

// Marigold has three poppies in the open, and violet three lilies with no shade.
fn far_ahead() -> Game {
  var game = Game(all_of(:wash), :marigold)
  for planting in [poppy("B2"), lily("B3"), poppy("D7"), lily("D6"), poppy("F2"), lily("F3")] {
    game.play(:plant(planting))
  }

  game
}

test "every opponent calls when no reply can catch it, and none when most would" {
  opponent = each(Opponent.all)
  var game = Game(all_of(:loam), :marigold)
  for planting in [
    poppy("B2"), ironwood("B3"), poppy("B6"), ironwood("B5"), poppy("F2"), ironwood("F3"),
  ] {
    game.play(:plant(planting))
  }

  expect decide(opponent, game, 1) is :call(verdict) and verdict.upsets == 0
  game.play(:plant(poppy("F6")))
  expect decide(opponent, game, 1) is :plant(_)
}

fn who_gambles(upsets: Int, lead_if_planting: Int) -> List<Opponent> {
  strongest = Reply { first: poppy("A1"), second: poppy("A2"), lead: -1 }
  weighing = Weighing {
    plant: Plan { planting: poppy("A1"), lead: lead_if_planting },
    call: Verdict { tested: 1000, upsets, strongest },
  }

  Opponent.all.filter(opponent => prefers_calling(opponent, weighing))
}

test "who gambles depends on the odds, and on how planting would end" {
  expect who_gambles(10, 5) == [:jackrabbit]
  expect who_gambles(1, -5) == [:jackrabbit, :coyote]
  expect who_gambles(11, -5) == [:coyote]
  expect who_gambles(20, -5) == [:coyote] and who_gambles(20, 0).is_empty()
  expect who_gambles(21, -5).is_empty()
}

test "the stronger opponents answer a call with the best two seeds" {
  opponent = each(Opponent.coyote, Opponent.tortoise)
  var game = far_ahead()
  verdict = test_call(game.garden, :marigold)
  game.play(:call)
  for _ in 0..2 { game.play(:plant(choose_seed(opponent, game, 1))) }
  expect game.score().lead_of(:marigold) == verdict.strongest.lead
}
