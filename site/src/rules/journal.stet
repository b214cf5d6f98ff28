// A game as it's saved: how it was set up, and the moves so far.
import json { Json }
import ./desert { desert }
import ./game { Game, Move }
import ./garden { Gardener }
import ./opponent { Opponent }
import ./replies { Verdict }

// An opponent always plays violet. With none, two people share the page.
pub data Setup { desert_number: Int, opponent: Opponent?, first: Gardener }
pub Setup is Json

// `verdict` is what the opponent found when it tested its call.
pub data Journal { setup: Setup, moves: List<Move> = [], verdict: Verdict? = none }
  where replay(setup, moves) is not none

pub Journal is Json

pub fn Journal.game(self) -> Game {
  replay(@setup, @moves) else panic("a journal has only moves that were allowed")
}

fn replay(setup: Setup, moves: [Move]) -> Game? {
  var game = Game(desert(setup.desert_number), setup.first)
  for move in moves {
    game.play(move) catch _ { return none }
  }

  game
}
