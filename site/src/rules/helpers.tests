import json { Json }
import ./game { Move }
import ./garden { Bed, Garden, Gardener, Planting, Soil }
import ./journal { FirstGame, Journal, Match, Setup }
import ./opponent { Opponent }
import ./plots { Plot, plot_count, plot_name }
import ./replies { Verdict }

pub fn named(name: Str) -> Plot {
  for plot in 0..plot_count {
    if plot_name(plot) == name { return plot }
  }

  panic("no plot has that name")
}

pub fn all_of(soil: Soil) -> Garden { Garden { beds: List.filled(plot_count, Bed { soil }) } }

pub fn poppy(name: Str) -> Planting { Planting { seed: :poppy, plot: named(name) } }
pub fn lily(name: Str) -> Planting { Planting { seed: :lily, plot: named(name) } }
pub fn ironwood(name: Str) -> Planting { Planting { seed: :ironwood, plot: named(name) } }

pub fn sown(take ground: Garden, marigold: [Planting], violet: [Planting] = []) -> Garden {
  for planting in marigold { ground = ground.after(:marigold, planting) }
  for planting in violet { ground = ground.after(:violet, planting) }
  ground
}

// A journal's fields without its rules, so that a test can save any game, or forge one.
pub data SavedGame { setup: Setup, moves: List<Move>, verdict: Verdict? = none }
pub SavedGame is Json

pub fn buried(seeds: [Planting]) -> List<Move> { seeds.map(planting => Move.plant(planting)) }

// The moves of a game in which the shower is called after `seeds`.
pub fn called(seeds: [Planting], answer: [Planting]) -> List<Move> {
  buried(seeds) + [Move.call] + buried(answer)
}

// Match number 1, in desert 1.
pub fn first_game(opponent: Opponent?, first: Gardener, moves: [Move]) -> SavedGame {
  SavedGame {
    setup: Setup { desert_number: 1, opponent, first, in_match: Match { number: 1 } },
    moves,
  }
}

pub fn SavedGame.then(self, moves: [Move]) -> SavedGame {
  in_match = Match { number: 1, first_game: FirstGame { moves: @moves, verdict: @verdict } }
  SavedGame { setup: Setup { ..@setup, first: @setup.first.rival(), in_match }, moves }
}

pub fn load(saved: SavedGame) -> Journal? { json.try_decode<Journal>(json.encode(saved)) }

pub fn loaded(saved: SavedGame) -> Journal { load(saved) else panic("it keeps the rules") }

// Fifteen seeds, so that violet's next one bursts the cloud.
pub fn all_but_one() -> List<Planting> {
  [
    ironwood("E4"), ironwood("D7"), poppy("C6"), poppy("E2"), lily("E7"), lily("F4"),
    ironwood("B3"), poppy("C2"), poppy("F6"), ironwood("C4"), lily("D6"), lily("D4"),
    poppy("A5"), ironwood("F2"), lily("E3"),
  ]
}

// The jackrabbit has gambled, and you've buried one of your two seeds.
pub const called_by_jackrabbit =
  `{"setup":{"desert_number":1,"opponent":"jackrabbit","first":"marigold"},"moves":[`
    + `{"plant":{"seed":"ironwood","plot":35}},{"plant":{"seed":"poppy","plot":27}},`
    + `{"plant":{"seed":"ironwood","plot":15}},{"plant":{"seed":"poppy","plot":23}},`
    + `{"plant":{"seed":"ironwood","plot":33}},{"plant":{"seed":"ironwood","plot":41}},`
    + `{"plant":{"seed":"poppy","plot":43}},"call",{"plant":{"seed":"poppy","plot":4}}],`
    + `"verdict":{"tested":3280,"upsets":15,"strongest":`
    + `{"first":{"seed":"poppy","plot":14},"second":{"seed":"lily","plot":34},"lead":-6}}}`

// As the first release saved it, before a call had a bonus.
pub const called_before_the_bonus =
  `{"setup":{"desert_number":1,"opponent":"jackrabbit","first":"marigold"},"moves":[`
    + `{"plant":{"seed":"ironwood","plot":14}},{"plant":{"seed":"poppy","plot":23}},`
    + `{"plant":{"seed":"ironwood","plot":19}},{"plant":{"seed":"poppy","plot":27}},`
    + `{"plant":{"seed":"ironwood","plot":42}},{"plant":{"seed":"poppy","plot":41}},`
    + `{"plant":{"seed":"lily","plot":0}},"call",{"plant":{"seed":"poppy","plot":4}}],`
    + `"verdict":{"tested":3280,"upsets":19,"strongest":`
    + `{"first":{"seed":"poppy","plot":22},"second":{"seed":"poppy","plot":35},"lead":-7}}}`
