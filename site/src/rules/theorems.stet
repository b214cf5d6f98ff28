// What's proved about whole games: the bloom, take-backs, matches, an opponent's verdict and the
// scales. README.md rests on these, and on the claims of each function and type. Nothing here runs.
// It's a part of the journal's module, since the proofs speak of how a journal is replayed.
part of journal

// The same seeds in the same plots of a desert give the same bloom. It doesn't matter in what order
// they were buried, who buried each, or who called the shower, if anyone did.
pub proof fn same_seeds_bloom_alike(one: Journal, other: Journal) {
  require desert(one.setup.desert_number) == desert(other.setup.desert_number)
  require every planting: Planting {
    one.moves.has(:plant(planting)) == other.moves.has(:plant(planting))
  }

  claim bloom(one.game().garden) == bloom(other.game().garden)

  (first, second) = (one.game().garden, other.game().garden)
  prove every plot: Plot {
    first.beds[plot].plant?.seed == second.beds[plot].plant?.seed
  } by {
    seed = first.beds[plot].plant?.seed else second.beds[plot].plant?.seed else :poppy
    prove one.moves.has(:plant(Planting { seed, plot }))
      == other.moves.has(:plant(Planting { seed, plot }))
  }

  bloom_ignores_owners(first, second)
}

// A person buries a seed, and presses Take back before the opponent has answered or after.
pub proof fn a_take_back_restores_the_game(before: Journal, planting: Planting, waits: Bool) {
  require before.after(:plant(planting)) is not none

  spec planted = before.after(:plant(planting)) else before
  spec seen = if waits and planted.is_opponents_turn() { planted.after_opponent() } else { planted }

  claim (after_take_back(seen) is none)
    == (seen.game().has_rained() or before.has_taken_back(before.game().turn))
  claim if after_take_back(seen) is some(now) {
    now.moves == before.moves and now.game() == before.game() and now.verdict == before.verdict
  }

  slip = TakeBack { gardener: before.game().turn, planting, at: before.moves.size }
  prove seen.moves[..slip.at] == before.moves and seen.moves[slip.at] == Move.plant(planting)
  prove seen.mover(slip.at) == slip.gardener and seen.setup.is_person(slip.gardener)
  prove every later in slip.at + 1..seen.moves.size {
    seen.moves[..later] == planted.moves and not seen.setup.is_person(seen.mover(later))
  }

  prove seen.has_taken_back(slip.gardener) == before.has_taken_back(slip.gardener)
  prove if seen.allowed_take_back() is some(found) { seen.may_take_back(found) and found == slip }
  prove (seen.allowed_take_back() == slip) == seen.may_take_back(slip)
}

spec fn after_take_back(seen: Journal) -> Journal? {
  var saved = copy seen
  if saved.take_back(seen) { saved } else { none }
}

// The opponent answers the same moves in the same way, whatever was taken back on the way to them.
pub proof fn the_same_seed_gets_the_same_answer(one: Journal, other: Journal) {
  require one.setup == other.setup, one.moves == other.moves, one.is_opponents_turn()

  claim other.is_opponents_turn()
  claim one.after_opponent().moves == other.after_opponent().moves
}

// This holds of a match at any point, and of one that was loaded.
pub proof fn only_the_first_score_is_carried(journal: Journal) {
  spec setup = journal.setup

  claim if setup.in_match?.first_game is some(earlier) {
    alone = Setup {
      desert_number: setup.desert_number,
      opponent: setup.opponent,
      first: setup.first.rival(),
    }

    replay(alone, earlier.moves) is some(ended)
      and ended.has_rained()
      and journal.game().carried == ended.score()
  } else {
    journal.game().carried == Score {}
  }
}

// This is the verdict as the page shows it, beside the game as it now stands.
pub proof fn a_verdict_comes_true(journal: Journal) {
  spec game = journal.game()

  // There's a verdict just when the shower was called by the opponent.
  claim (journal.verdict is not none)
    == (journal.setup.opponent is not none and game.caller == :violet)

  // Whatever you then bury, the game ends no worse for the opponent than the verdict said.
  claim if game.has_rained() and journal.verdict is some(verdict) {
    game.total().lead_of(:violet) >= verdict.strongest.lead
  }

  // The tortoise wins every game that it calls, or the match if that's a second game.
  claim if game.has_rained() and journal.setup.opponent == :tortoise and game.caller == :violet {
    game.total().lead_of(:violet) > 0
  }

  if journal.setup.start() is some(start) and journal.moves.find(:call) is some(at) {
    after_the_call(start, journal.moves, at)
    if replay(journal.setup, journal.moves[..at]) is some(before)
        and journal.verdict is some(verdict)
        and journal.moves[at + 1..] is [:plant(first), :plant(second)] {
      // The two seeds that were buried are one of the pairs that were tested.
      carried = before.carried_by(:violet)
      prove verdict == test_call(before.garden, :violet, carried)
      prove lead_after(before.garden, :violet, carried, first, second) >= verdict.strongest.lead
    }
  }
}

// Whoever calls, person or opponent, gets the bonus and does at least as well as the scales said.
pub proof fn the_scales_come_true(journal: Journal, at: Int, before: Game) {
  spec game = journal.game()

  require 0 <= at < journal.moves.size, journal.moves[at] == :call, game.has_rained()
  require replay(journal.setup, journal.moves[..at]) == before

  claim game.caller == before.turn and before.allows(:call)
  claim game.total().lead_of(before.turn) >= weigh(before).call.strongest.lead

  // A sure win wins, whatever two seeds follow. In a second game, it wins the match.
  claim if weigh(before).call.upsets == 0 { game.total().lead_of(before.turn) > 0 }

  if journal.setup.start() is some(start) { after_the_call(start, journal.moves, at) }
}
