// Judges where planting leads. Apart from the tests of a call, all of this is an estimate.
import ./bloom { score_after }
import ./game { Game }
import ./garden { Planting, Rain, rain_for }
import ./replies { Verdict, can_reply, lead_after, test_call }

// Whether a gardener plants for the rain of their own next call, of the rival's, or the full cloud.
pub type Aim = early_call | rivals_call | full_cloud

// How far ahead the gardener would be with this seed, if no more were buried. It only ranks seeds,
// so it leaves out a carried lead, which is the same for them all.
pub fn promise(game: Game, planting: Planting, aim: Aim) -> Int {
  flowers = score_after(rain_aimed_at(game, aim), game.garden.after(game.turn, planting))
  flowers.with_bonus(game.caller).lead_of(game.turn)
}

fn rain_aimed_at(game: Game, aim: Aim) -> Rain {
  match aim {
    // Before a call on the next turn brings rain, each side buries a seed and the rival two more.
    :early_call if game.caller is none => rain_for(game.buried + 4)
    :rivals_call if game.caller is none => rain_for(game.buried + 3)
    else => rain_for(game.rains_at)
  }
}

// The allowed seed that `rating` likes best.
pub fn best_by(game: Game, rating: fn(Planting) -> Int) -> Planting {
  proved require not game.has_rained()
  claim game.allows(:plant(result))

  game.garden.choices(game.turn).max_by(rating) else panic("there's always a seed to bury")
}

// `lead` is how far ahead the gardener expects to finish, counting a carried lead.
pub data Plan { planting: Planting, lead: Int }

const plans_played_out = 10
const early_rain_seeds = 3

// Plays the most promising seeds out to the shower, and keeps the one that ends best.
pub fn best_plan(game: Game) -> Plan {
  proved require not game.has_rained()
  claim never panics
  claim game.allows(:plant(result.planting))

  downpour_plans(game).max_by(plan => plan.lead) else panic("there's always a seed to bury")
}

fn downpour_plans(game: Game) -> List<Plan> {
  proved require not game.has_rained()
  claim not result.is_empty() and every plan in result { game.allows(:plant(plan.planting)) }

  var plans = ranked(game, :full_cloud)
  plans.truncate(plans_played_out)
  for edit plan in plans { plan.lead = play_out(game, plan.planting) }
  plans
}

// Every allowed seed, the most promising first.
fn ranked(game: Game, aim: Aim) -> List<Plan> {
  proved require not game.has_rained()
  claim not result.is_empty() and every plan in result { game.allows(:plant(plan.planting)) }

  choices = game.garden.choices(game.turn)
  var plans = choices.map(planting => Plan { planting, lead: promise(game, planting, aim) })
  plans.sort_by(plan => -plan.lead)
  plans
}

// The seeds that end best in the downpour, and then a few more that do best if the rival calls.
pub fn likely_seeds(game: Game) -> List<Planting> {
  proved require not game.has_rained()
  claim not result.is_empty() and every planting in result { game.allows(:plant(planting)) }

  late = downpour_plans(game).sorted_by(plan => -plan.lead).map(plan => plan.planting)
  var early =
    ranked(game, :rivals_call).map(plan => plan.planting).filter(seed => not late.has(seed))
  early.truncate(early_rain_seeds)
  late + early
}

// Whether the rival could answer this seed with a call that no two last seeds would upset.
pub fn leaves_a_sure_win(game: Game, planting: Planting) -> Bool {
  spec garden = game.garden.after(game.turn, planting)
  spec rival = game.turn.rival()
  spec carried = game.carried_by(rival)

  proved require game.allows(:plant(planting))

  claim result
    == (game.caller is none
      and 6 <= game.buried + 1 < 16
      and every first: Planting, second: Planting {
        if can_reply(garden, rival, first, second) {
          lead_after(garden, rival, carried, first, second) > 0
        }
      })

  var future = copy game
  bury(edit future, planting)
  future.allows(:call)
    and test_call(future.garden, future.turn, future.carried_by(future.turn)).upsets == 0
}

// The first of the likely seeds that doesn't leave the rival a sure win, unless they all do.
pub fn wary_seed(game: Game) -> Planting {
  proved require not game.has_rained()
  claim game.allows(:plant(result)) and likely_seeds(game).has(result)
  claim if leaves_a_sure_win(game, result) {
    every planting in likely_seeds(game) { leaves_a_sure_win(game, planting) }
  }

  likely = likely_seeds(game)
  likely.first_where(planting => not leaves_a_sure_win(game, planting)) else likely[0]
}

// The gardener's final lead, if both then take the most promising seed each turn and nobody calls.
fn play_out(game: Game, planting: Planting) -> Int {
  proved require game.allows(:plant(planting))
  claim never panics

  var future = copy game
  bury(edit future, planting)
  while not future.has_rained() {
    next = best_by(future, choice => promise(future, choice, :full_cloud))
    bury(edit future, next)
  }

  future.total().lead_of(game.turn)
}

fn bury(edit game: Game, planting: Planting) {
  require game.allows(:plant(planting))
  claim never panics
  claim game.seeds_to_go() == old game.seeds_to_go() - 1

  game.play(:plant(planting)) catch _ { panic("one of the choices was refused") }
}

// The two sides of the scales, for the gardener whose turn it is.
pub data Weighing { plant: Plan, call: Verdict }

pub fn weigh(game: Game) -> Weighing {
  require game.allows(:call)
  claim never panics
  claim terminates
  claim result.plant == best_plan(game)
    and result.call == test_call(game.garden, game.turn, game.carried_by(game.turn))

  Weighing {
    plant: best_plan(game),
    call: test_call(game.garden, game.turn, game.carried_by(game.turn)),
  }
}
