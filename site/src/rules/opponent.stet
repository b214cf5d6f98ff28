// The three opponents, and how each chooses a move.
import json { Json }
import random
import ./game { Game, Move }
import ./garden { Planting }
import ./outlook {
  Weighing, best_by, best_plan, leaves_a_sure_win, likely_seeds, promise, wary_seed, weigh,
}
import ./replies { Verdict, can_reply, lead_after, test_call }

// An opponent won't call if more than `daring` percent of your replies would upset it.
pub table Opponent | title: Str   | daring: Int {
  jackrabbit       | "Jackrabbit" | 1
  coyote           | "Coyote"     | 2
  tortoise         | "Tortoise"   | 0
}

pub Opponent is Json

pub fn Opponent.dares(self, verdict: Verdict) -> Bool {
  i128(verdict.upsets) * 100 <= i128(verdict.tested) * @daring
}

// Whether it answers your call with the two seeds that hurt you most.
pub fn Opponent.finds_best_reply(self) -> Bool { self != :jackrabbit }

// A call comes with the test that it passed, so that the page can tell the player their chances.
pub type Decision = plant(Planting) | call(Verdict)

// `whim` seeds the small mistakes that the two weaker opponents make.
pub fn decide(opponent: Opponent, game: Game, whim: Int) -> Decision {
  // In a match's second game, every lead below is a lead in the match.
  spec carried = game.carried_by(game.turn)

  require not game.has_rained()

  // It always comes up with a move, and one that the rules allow.
  claim never panics
  claim terminates
  claim if result is :plant(planting) { game.allows(:plant(planting)) }

  // It never calls until it has found what the best of all your pairs of last moves would do.
  claim if result is :call(verdict) {
    game.allows(:call) and every first: Planting, second: Planting {
      if can_reply(game.garden, game.turn, first, second) {
        lead_after(game.garden, game.turn, carried, first, second) >= verdict.strongest.lead
      }
    }
  }

  // What it tells you is that test's own verdict, with a real reply and the true counts.
  claim if result is :call(verdict) { verdict == test_call(game.garden, game.turn, carried) }

  // It calls just when its manner says that it should.
  claim (result is :call(_))
    == (game.allows(:call)
      and should_call(opponent, test_call(game.garden, game.turn, carried), best_plan(game).lead))

  // The tortoise never calls a shower that it could lose or tie.
  claim if opponent == :tortoise and result is :call(_) {
    every first: Planting, second: Planting {
      if can_reply(game.garden, game.turn, first, second) {
        lead_after(game.garden, game.turn, carried, first, second) > 0
      }
    }
  }

  // Nor does its seed leave you a sure win, unless all of its likely seeds would.
  claim if opponent == :tortoise
      and result is :plant(planting)
      and leaves_a_sure_win(game, planting) {
    every likely in likely_seeds(game) { leaves_a_sure_win(game, likely) }
  }

  if game.allows(:call) {
    weighing = weigh(game)
    if prefers_calling(opponent, weighing) { return :call(weighing.call) }
  }

  :plant(choose_seed(opponent, game, whim))
}

spec fn should_call(opponent: Opponent, verdict: Verdict, lead_if_planting: Int) -> Bool {
  Verdict { tested, upsets, .. } = verdict
  match opponent {
    :jackrabbit => upsets * 100 <= tested
    :coyote => upsets == 0 or (lead_if_planting < 0 and upsets * 100 <= 2 * tested)
    :tortoise => upsets == 0
  }
}

// All three take a sure win. The jackrabbit also gambles for the fun of it, and the coyote when
// planting on looks like losing.
fn prefers_calling(opponent: Opponent, weighing: Weighing) -> Bool {
  Weighing { plant, call } = weighing
  if call.upsets == 0 { return true }
  opponent.dares(call) and (opponent == :jackrabbit or plant.lead < 0)
}

fn choose_seed(opponent: Opponent, game: Game, whim: Int) -> Planting {
  proved require not game.has_rained()
  claim game.allows(:plant(result))
  claim if opponent == :tortoise and game.caller is none { result == wary_seed(game) }

  if game.caller is not none and opponent.finds_best_reply() { return best_last_seed(game) }
  var rng = random.new(whim)
  match opponent {
    :jackrabbit => best_by(game, choice => promise(game, choice, :early_call) + rng.below(12))
    :coyote => best_by(game, choice => {
      promise(game, choice, :early_call) + promise(game, choice, :full_cloud) + rng.below(6)
    })
    :tortoise => wary_seed(game)
  }
}

fn best_last_seed(game: Game) -> Planting {
  proved require not game.has_rained()

  if game.seeds_to_go() == 2 {
    caller = game.turn.rival()
    return test_call(game.garden, caller, game.carried_by(caller)).strongest.first
  }

  best_by(game, choice => promise(game, choice, :full_cloud))
}
