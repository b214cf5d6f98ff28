import json
import random
import ./helpers { SavedGame, buried, first_game, lily, load, loaded, poppy }
import ./positions { all_but_one, burst, called_by_jackrabbit }

fn sown_at_random(number: Int, count: Int) -> List<Move> {
  var rng = random.new(number), moves = List<Move>()
  var game = Game(desert(number), :marigold)
  for _ in 0..count {
    move = Move.plant(rng.choice(game.garden.choices(game.turn)) else panic("a seed is left"))
    game.play(move)
    moves.push(move)
  }

  moves
}

test "a game that's played backward, so that each seed changes hands, blooms alike" (number: u8) {
  setup = Setup { desert_number: number, opponent: none, first: :marigold }
  moves = sown_at_random(number, 16)
  forward = Journal { setup, moves }.game().garden
  backward = Journal { setup, moves: moves.reversed() }.game().garden
  expect forward != backward and bloom(forward) == bloom(backward)
}

test "a saved game loads, and is saved again in the same words" {
  bare = `{"setup":{"desert_number":1,"first":"marigold"},"moves":[]}`
  text = each<Text>(called_by_jackrabbit, bare)
  expect json.encode(json.decode<Journal>(text)) == text
}

fn loads_after(change: fn(edit SavedGame)) -> Bool {
  var saved = json.decode<SavedGame>(called_by_jackrabbit)
  change(edit saved)
  json.try_decode<Journal>(json.encode(saved)) is not none
}

test "an opponent's call doesn't load without a verdict" {
  rival = each(Opponent.all)
  expect not loads_after(saved => {
    saved.setup.opponent = rival
    saved.verdict = none
  })
}

test "a gamble loads only for an opponent that would dare it" {
  expect loads_after(saved => saved.setup.opponent = :coyote)
  expect not loads_after(saved => saved.setup.opponent = :tortoise)
}

test "a verdict doesn't load if any part of it is made up" {
  (real, forged) = each(
    (`"tested":3280`, `"tested":3281`),
    (`"upsets":15`, `"upsets":0`),
    (`"upsets":15`, `"upsets":9223372036854775807`),
    (`"lead":-6`, `"lead":-7`),
    (`"plot":14`, `"plot":13`),
  )
  expect json.try_decode<Journal>(called_by_jackrabbit.replace(real, forged)) is none
}

test "a verdict doesn't load unless it was the opponent who called" {
  has_verdict = each(true, false)
  way = each(0..3)
  loads = loads_after(saved => {
    if not has_verdict { saved.verdict = none }
    match way {
      0 => saved.moves.truncate(7)
      1 => saved.setup.opponent = none
      else => saved.setup.first = :violet
    }
  })

  expect loads == not has_verdict
}

test "a person can't break a rule, or move for the opponent" {
  fresh = Journal(Setup { desert_number: 1, opponent: :jackrabbit, first: :marigold })
  expect fresh.after(:call) is none
  planted = fresh.after(:plant(poppy("D5"))) else panic("D5 is bare")
  expect planted.game().allows(:plant(poppy("A1"))) and planted.after(:plant(poppy("A1"))) is none
  expect planted.after_opponent().game().turn == :marigold
}

// The jackrabbit called, and won by 9.
fn called_first_game() -> SavedGame {
  single = json.decode<SavedGame>(called_by_jackrabbit)
  moves = single.moves + [Move.plant(poppy("C2"))]
  SavedGame { ..first_game(:jackrabbit, :marigold, moves), verdict: single.verdict }
}

test "the second game has the same desert, bare, with the other gardener first" {
  seen = loaded(called_first_game())
  var saved = copy seen
  expect start_second_game(edit saved, seen)
  game = saved.game()
  expect game.garden == desert(1) and game.turn == :violet and saved.verdict is none
  expect game.carried == seen.game().score() and game.carried_by(:violet) == 9
  expect game.score() == Score {}
  expect saved.setup.at_the_beginning() == seen.setup
  expect json.decode<Journal>(json.encode(saved)) == saved
}

test "the second game begins only from the end of the first one that was seen" {
  between = called_first_game()
  (newest, seen) = each<(SavedGame, SavedGame?)>(
    (first_game(none, :marigold, buried([poppy("D5")])), none),
    (SavedGame { ..between, setup: Setup { ..between.setup, in_match: none } }, none),
    (between.then([]), none),
    (between.then(buried([poppy("D5")])), some(between)),
    (first_game(none, :marigold, sown_at_random(1, 16)), some(between)),
  )
  var saved = loaded(newest)
  expect not start_second_game(edit saved, loaded(seen else newest)) and saved == loaded(newest)
}

test "a match that wasn't seen can't be ended between its games or in its second" {
  newest = loaded(each(called_first_game(), called_first_game().then([])))
  fresh = Setup { desert_number: 2, opponent: none, first: :marigold }
  var saved = copy newest
  expect not start_over(edit saved, Journal(fresh), fresh) and saved == newest
  expect start_over(edit saved, newest, fresh) and saved == Journal(fresh)
}

test "a second game doesn't load unless its first is finished, and would load itself" {
  var earlier = called_first_game()
  expect load(earlier.then([])) is not none
  match each(0..6) {
    0 => earlier.moves.truncate(9)
    1 => earlier.moves[9] = earlier.moves[8]
    2 => earlier.moves.push(:plant(poppy("G6")))
    3 => earlier.verdict = none
    4 => earlier.verdict = earlier.verdict.map(verdict => Verdict { ..verdict, upsets: 14 })
    else => earlier.setup.opponent = :tortoise
  }

  expect load(earlier.then([])) is none
}

fn taken_back(seen: Journal) -> Journal {
  var saved = copy seen
  expect saved.take_back(seen)
  saved
}

fn planted(journal: Journal, planting: Planting) -> Journal {
  journal.after(:plant(planting)) else panic("the seed is allowed")
}

test "a seed that answered the opponent's call goes alone, and one that prompted it takes it along" {
  answered = json.decode<Journal>(called_by_jackrabbit)
  called = taken_back(answered)
  expect called.moves == answered.moves[..8] and called.verdict == answered.verdict

  unanswered = Journal { ..called, taken_back: none }
  before = taken_back(unanswered)
  expect before.moves == answered.moves[..6] and before.verdict is none
  again = planted(before, poppy("F6")).after_opponent()
  expect again.moves == unanswered.moves and again.verdict == unanswered.verdict
}

test "nothing is taken back once it has rained, whoever buried the last seed" {
  setup = Setup { desert_number: 1, opponent: each(none, some(Opponent.coyote)), first: :marigold }
  expect Journal { setup, moves: buried(all_but_one()) }.allowed_take_back()?.planting == lily("E3")
  rained = Journal { setup, moves: burst("A4") }
  var saved = copy rained
  expect not saved.take_back(rained) and saved == rained
}

test "a move from a tab that missed a take-back is dropped, though its seeds are the same" {
  seen = Journal(Setup { desert_number: 1, opponent: none, first: :marigold })
  newest = taken_back(planted(seen, poppy("A1")))
  var saved = copy newest
  saved.move_on_to(planted(seen, poppy("D5")))
  expect saved == newest
}

test "a save in which a gardener has taken back two seeds doesn't load" {
  fresh = Journal(Setup { desert_number: 1, opponent: none, first: :marigold })
  both = json.encode(taken_back(taken_back(planted(planted(fresh, poppy("A1")), poppy("A2")))))
  expect json.try_decode<Journal>(both)?.taken_back?.size == 2
  expect json.try_decode<Journal>(both.replace("violet", "marigold")) is none
}

type Step = bury(u8) | call | answer | take_back | take_back_from_behind
type Steps = List<Step> where it.size <= 16

// The model keeps the whole game from before each seed of a person's, until a person calls.
test "Take back agrees with a pile of earlier games" (
  steps: Steps,
  opening: u8,
  first: Gardener,
  has_opponent: Bool,
) {
  set_time_limit(120s)
  opponent = if has_opponent { some(Opponent.jackrabbit) } else { none }
  var saved = Journal(Setup { desert_number: 1, opponent, first })
  var pile = List<Journal>(), spent = List<Gardener>(), behind = copy saved
  for step in List.filled(opening % 15, Step.bury(opening)) + steps {
    seen = copy saved
    game = seen.game()
    match step {
      :bury(_) | :answer if seen.is_opponents_turn() => saved.move_on_to(seen.after_opponent())
      :bury(drawn) if not game.has_rained() => {
        choices = game.garden.choices(game.turn)
        saved.move_on_to(planted(seen, choices[drawn % choices.size]))
        pile.push(seen)
      }
      :call => if seen.after(:call) is some(next) {
        saved.move_on_to(next)
        pile.clear()
      }
      :take_back => if not game.has_rained()
          and pile.last() is some(earlier)
          and not spent.has(earlier.game().turn) {
        expect saved.take_back(seen)
        expect saved.game() == earlier.game() and saved.verdict == earlier.verdict
        expect saved.just_taken_back()?.gardener == earlier.game().turn
        spent.push(earlier.game().turn)
        _ = pile.pop()
      } else {
        expect not saved.take_back(seen) and saved == seen
      }
      :take_back_from_behind if behind != seen =>
        expect not saved.take_back(behind) and saved == seen
      else => {}
    }

    if saved.moves.size > seen.moves.size { expect saved.just_taken_back() is none }
    behind = seen
  }

  expect json.decode<Journal>(json.encode(saved)) == saved
}
