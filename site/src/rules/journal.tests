import json
import random
import ./helpers { SavedGame, called_by_jackrabbit, poppy }

fn sown_at_random(number: Int, count: Int) -> List<Move> {
  var rng = random.new(number), moves = List<Move>()
  var game = Game(desert(number), :marigold)
  for _ in 0..count {
    move = Move.plant(rng.choice(game.garden.choices(game.turn)) else panic("a seed is left"))
    game.play(move)
    moves.push(move)
  }

  moves
}

test "a game that's played backward, so that each seed changes hands, blooms alike" (number: u8) {
  setup = Setup { desert_number: number, opponent: none, first: :marigold }
  moves = sown_at_random(number, 16)
  forward = Journal { setup, moves }.game().garden
  backward = Journal { setup, moves: moves.reversed() }.game().garden
  expect forward != backward and bloom(forward) == bloom(backward)
}

test "a saved game loads, and is saved again in the same words" {
  expect json.encode(json.decode<Journal>(called_by_jackrabbit)) == called_by_jackrabbit
}

fn loads_after(change: fn(edit SavedGame)) -> Bool {
  var saved = json.decode<SavedGame>(called_by_jackrabbit)
  change(edit saved)
  json.try_decode<Journal>(json.encode(saved)) is not none
}

test "an opponent's call doesn't load without a verdict" {
  rival = each(Opponent.all)
  expect not loads_after(saved => {
    saved.setup.opponent = rival
    saved.verdict = none
  })
}

test "a gamble loads only for an opponent that would dare it" {
  expect loads_after(saved => saved.setup.opponent = :coyote)
  expect not loads_after(saved => saved.setup.opponent = :tortoise)
}

test "a verdict doesn't load if any part of it is made up" {
  (real, forged) = each(
    (`"tested":3280`, `"tested":3281`),
    (`"upsets":15`, `"upsets":0`),
    (`"upsets":15`, `"upsets":9223372036854775807`),
    (`"lead":-6`, `"lead":-7`),
    (`"plot":14`, `"plot":13`),
  )
  expect json.try_decode<Journal>(called_by_jackrabbit.replace(real, forged)) is none
}

test "a verdict doesn't load unless it was the opponent who called" {
  has_verdict = each(true, false)
  way = each(0..3)
  loads = loads_after(saved => {
    if not has_verdict { saved.verdict = none }
    match way {
      0 => saved.moves.truncate(7)
      1 => saved.setup.opponent = none
      else => saved.setup.first = :violet
    }
  })

  expect loads == not has_verdict
}

test "a person can't break a rule, or move for the opponent" {
  fresh = Journal(Setup { desert_number: 1, opponent: :jackrabbit, first: :marigold })
  expect fresh.after(:call) is none
  planted = fresh.after(:plant(poppy("D5"))) else panic("D5 is bare")
  expect planted.game().allows(:plant(poppy("A1"))) and planted.after(:plant(poppy("A1"))) is none
  expect planted.after_opponent().game().turn == :marigold
}
