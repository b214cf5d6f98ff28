// Judges where planting leads. Unlike the test of a call, all of this is an estimate.
import ./bloom { score_after }
import ./game { Game }
import ./garden { Planting, Rain, rain_for }
import ./replies { Verdict, test_call }

// Whether a gardener plants for the rain that a call would bring, or for the full cloud.
pub type Aim = early_call | full_cloud

// How far ahead the gardener would be with this seed, if no more were buried.
pub fn promise(game: Game, planting: Planting, aim: Aim) -> Int {
  flowers = score_after(rain_aimed_at(game, aim), game.garden.after(game.turn, planting))
  flowers.with_bonus(game.caller).lead_of(game.turn)
}

fn rain_aimed_at(game: Game, aim: Aim) -> Rain {
  // Before a call on the next turn brings rain, each side buries a seed and the rival two more.
  if aim == :early_call and game.caller is none { return rain_for(game.buried + 4) }
  rain_for(game.rains_at)
}

// The allowed seed that `rating` likes best.
pub fn best_by(game: Game, rating: fn(Planting) -> Int) -> Planting {
  proved require not game.has_rained()
  claim game.allows(:plant(result))

  game.garden.choices(game.turn).max_by(rating) else panic("there's always a seed to bury")
}

// `lead` is how far ahead the gardener expects to finish.
pub data Plan { planting: Planting, lead: Int }

const plans_played_out = 10

// Plays the most promising seeds out to the shower, and keeps the one that ends best.
pub fn best_plan(game: Game) -> Plan {
  proved require not game.has_rained()
  claim never panics
  claim game.allows(:plant(result.planting))

  var plans = game.garden.choices(game.turn).map(planting => {
    Plan { planting, lead: promise(game, planting, :full_cloud) }
  })

  plans.sort_by(plan => -plan.lead)
  plans.truncate(plans_played_out)
  for edit plan in plans { plan.lead = play_out(game, plan.planting) }
  plans.max_by(plan => plan.lead) else panic("there's always a seed to bury")
}

// The gardener's final lead, if both then take the most promising seed each turn and nobody calls.
fn play_out(game: Game, planting: Planting) -> Int {
  proved require game.allows(:plant(planting))
  claim never panics

  var future = copy game
  bury(edit future, planting)
  while not future.has_rained() {
    next = best_by(future, choice => promise(future, choice, :full_cloud))
    bury(edit future, next)
  }

  future.score().lead_of(game.turn)
}

fn bury(edit game: Game, planting: Planting) {
  require game.allows(:plant(planting))
  claim never panics
  claim game.seeds_to_go() == old game.seeds_to_go() - 1

  game.play(:plant(planting)) catch _ { panic("one of the choices was refused") }
}

// The two sides of the scales, for the gardener whose turn it is.
pub data Weighing { plant: Plan, call: Verdict }

pub fn weigh(game: Game) -> Weighing {
  require game.allows(:call)
  claim never panics
  claim terminates
  claim result.plant == best_plan(game) and result.call == test_call(game.garden, game.turn)

  Weighing { plant: best_plan(game), call: test_call(game.garden, game.turn) }
}
