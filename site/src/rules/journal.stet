// A game as it's saved: how it was set up, and the moves so far.
import json { Json }
import ./bloom { bloom, bloom_ignores_owners }
import ./desert { desert }
import ./game { Game, Move }
import ./garden { Garden, Gardener, Planting }
import ./opponent { Opponent }
import ./plots { Plot }
import ./replies { Verdict }

// An opponent always plays violet. With none, two people share the page.
pub data Setup { desert_number: Int, opponent: Opponent?, first: Gardener }
pub Setup is Json

// `verdict` is what the opponent found when it tested its call.
pub data Journal { setup: Setup, moves: List<Move> = [], verdict: Verdict? = none }
  where replay(setup, moves) is not none

pub Journal is Json

pub fn Journal.game(self) -> Game {
  claim is_sown_by(@moves, desert(@setup.desert_number), result.garden)

  replay(@setup, @moves) else panic("a journal has only moves that were allowed")
}

fn replay(setup: Setup, moves: [Move]) -> Game? {
  claim if result is some(game) { is_sown_by(moves, desert(setup.desert_number), game.garden) }

  var game = Game(desert(setup.desert_number), setup.first)
  for done, move in moves {
    invariant is_sown_by(moves[..done], desert(setup.desert_number), game.garden)

    game.play(move) catch _ { return none }
  }

  game
}

// The garden has this ground's soil, the seeds of these moves, and no others.
spec fn is_sown_by(moves: [Move], ground: Garden, garden: Garden) -> Bool {
  (every plot: Plot { garden.beds[plot].soil == ground.beds[plot].soil })
    and every planting: Planting {
      moves.has(:plant(planting)) == (garden.beds[planting.plot].plant?.seed == planting.seed)
    }
}

// The same seeds in the same plots of a desert give the same bloom. It doesn't matter in what order
// they were buried, who buried each, or who called the shower, if anyone did.
pub proof fn same_seeds_bloom_alike(one: Journal, other: Journal) {
  require desert(one.setup.desert_number) == desert(other.setup.desert_number)
  require every planting: Planting {
    one.moves.has(:plant(planting)) == other.moves.has(:plant(planting))
  }

  claim bloom(one.game().garden) == bloom(other.game().garden)

  (first, second) = (one.game().garden, other.game().garden)
  prove every plot: Plot {
    first.beds[plot].plant?.seed == second.beds[plot].plant?.seed
  } by {
    seed = first.beds[plot].plant?.seed else second.beds[plot].plant?.seed else :poppy
    prove one.moves.has(:plant(Planting { seed, plot }))
      == other.moves.has(:plant(Planting { seed, plot }))
  }

  bloom_ignores_owners(first, second)
}
