// What the tests build gardens, moves and saved games from.
import json { Json }
import ./game { Move }
import ./garden { Bed, Garden, Gardener, Planting, Soil }
import ./journal { FirstGame, Journal, Match, Setup }
import ./opponent { Opponent }
import ./plots { Plot, plot_count, plot_name }
import ./replies { Verdict }

pub fn named(name: Str) -> Plot {
  for plot in 0..plot_count {
    if plot_name(plot) == name { return plot }
  }

  panic("no plot has that name")
}

pub fn all_of(soil: Soil) -> Garden { Garden { beds: List.filled(plot_count, Bed { soil }) } }

pub fn poppy(name: Str) -> Planting { Planting { seed: :poppy, plot: named(name) } }
pub fn lily(name: Str) -> Planting { Planting { seed: :lily, plot: named(name) } }
pub fn ironwood(name: Str) -> Planting { Planting { seed: :ironwood, plot: named(name) } }

pub fn sown(take ground: Garden, marigold: [Planting], violet: [Planting] = []) -> Garden {
  for planting in marigold { ground = ground.after(:marigold, planting) }
  for planting in violet { ground = ground.after(:violet, planting) }
  ground
}

// A journal's fields without its rules, so that a test can save any game, or forge one.
pub data SavedGame { setup: Setup, moves: List<Move>, verdict: Verdict? = none }
pub SavedGame is Json

pub fn buried(seeds: [Planting]) -> List<Move> { seeds.map(planting => Move.plant(planting)) }

// The moves of a game in which the shower is called after `seeds`.
pub fn called(seeds: [Planting], answer: [Planting]) -> List<Move> {
  buried(seeds) + [Move.call] + buried(answer)
}

// Match number 1, in desert 1.
pub fn first_game(opponent: Opponent?, first: Gardener, moves: [Move]) -> SavedGame {
  SavedGame {
    setup: Setup { desert_number: 1, opponent, first, in_match: Match { number: 1 } },
    moves,
  }
}

pub fn SavedGame.then(self, moves: [Move]) -> SavedGame {
  in_match = Match { number: 1, first_game: FirstGame { moves: @moves, verdict: @verdict } }
  SavedGame { setup: Setup { ..@setup, first: @setup.first.rival(), in_match }, moves }
}

pub fn load(saved: SavedGame) -> Journal? { json.try_decode<Journal>(json.encode(saved)) }

pub fn loaded(saved: SavedGame) -> Journal { load(saved) else panic("it keeps the rules") }
