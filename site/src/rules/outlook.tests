import ./bloom { final_score }
import ./desert { desert }

test "for the last seed of a game, the plan is the best there is and its lead is exact" {
  var game = Game(desert(each(1..=5)), :marigold)
  while game.seeds_to_go() > 1 {
    choices = game.garden.choices(game.turn)
    game.play(:plant(choices[game.buried * 37 % choices.size]))
  }

  leads = game.garden.choices(:violet).map(choice => final_lead(game, choice))
  plan = best_plan(game)
  expect leads.max() == plan.lead and final_lead(game, plan.planting) == plan.lead
}

fn final_lead(game: Game, last: Planting) -> Int {
  points = final_score(game.garden.after(:violet, last))
  points.violet - points.marigold
}
