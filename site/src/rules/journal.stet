// A game as it's saved: how it was set up, the moves so far, and the seeds that were taken back.
// This file says what makes a journal sound, and replays it. Its parts say how it may change.
import json { Json }
import ./bloom { Score, bloom, bloom_ignores_owners }
import ./desert { desert }
import ./game { Game, Move }
import ./garden { Garden, Gardener, Planting }
import ./opponent { Opponent, decide }
import ./outlook { weigh }
import ./plots { Plot }
import ./replies { Verdict, can_reply, lead_after, test_call }

part journal/setup, journal/moves, journal/take_backs, journal/lemmas, theorems

// `verdict` is what the opponent found when it tested its call.
pub type Journal {
  pub readonly setup: Setup,
  pub readonly moves: List<Move> = [],
  pub readonly verdict: Verdict? = none,
  // It's none until the first, so that a game without one is saved as it always was.
  taken_back: List<TakeBack>? = none,
} where replay(setup, moves) is not none
  // This is proved of every journal that the page makes, and tested on each one that it loads.
  claim fits_the_call(@setup, @moves, @verdict)
  claim if @setup.in_match?.first_game is some(earlier) {
    fits_the_call(@setup.at_the_beginning(), earlier.moves, earlier.verdict)
  }
  // Nobody takes back more than one seed in a game.
  claim if @taken_back is some(all) {
    Gardener.all.all(gardener => all.count(spent => spent.gardener == gardener) <= 1)
  }
  // A move goes only by spending a take-back, which is never given back. A game that has had its
  // shower stays as it is.
  claim every method {
    @setup == old @setup
      and (old @take_backs()).is_prefix_of(@take_backs())
      and ((old @moves).is_prefix_of(@moves) or @take_backs().size > old @take_backs().size)
      and if old @game().has_rained() { self == old self }
  }
  // A person's call stands, and so does every move before it.
  claim every method {
    every at, move in old @moves {
      if move is :call and @setup.is_person((old self).mover(at)) {
        (old @moves)[..at + 1].is_prefix_of(@moves)
      }
    }
  }

pub Journal is Json

// It's none if the rules forbid any of the moves.
fn replay(setup: Setup, moves: [Move]) -> Game? {
  claim never panics
  claim if setup.start() is some(start) { result == played(start, moves) } else { result is none }
  claim if result is some(game) { is_sown_by(moves, desert(setup.desert_number), game.garden) }

  play_all(try setup.start(), moves)
}

// If the opponent has called, this is the true verdict on that call, and a risk that it dares to
// take. Otherwise there's no verdict.
fn fits_the_call(setup: Setup, moves: [Move], verdict: Verdict?) -> Bool {
  rival = setup.opponent else return verdict is none
  at = moves.find(:call) else return verdict is none
  before = replay(setup, moves[..at]) else return false
  if before.turn == :marigold { return verdict is none }
  found = verdict else return false
  before.allows(:call)
    and found == test_call(before.garden, :violet, before.carried_by(:violet))
    and rival.dares(found)
}

// What the moves lead to, from the last move back, which is how a journal grows. `play_all` is
// proved to agree with it.
spec fn played(start: Game, moves: [Move]) -> Game? {
  claim if result is some(game) {
    (game.caller is none) == (start.caller is none and not moves.has(:call))
      and game.carried == start.carried
  }

  last = moves.last() else return start
  var game = try played(start, moves[..moves.size - 1])
  game.play(last) catch _ { return none }
  game
}

// The garden has this ground's soil, the seeds of these moves, and no others.
spec fn is_sown_by(moves: [Move], ground: Garden, garden: Garden) -> Bool {
  (every plot: Plot { garden.beds[plot].soil == ground.beds[plot].soil })
    and every planting: Planting {
      moves.has(:plant(planting)) == (garden.beds[planting.plot].plant?.seed == planting.seed)
    }
}

pub fn Journal.new(setup: Setup) -> Journal {
  proved require setup.stage() != :second_game

  Journal { setup }
}

pub fn Journal.game(self) -> Game {
  claim never panics
  claim @setup.start() is some(start) and played(start, @moves) == result
  claim is_sown_by(@moves, desert(@setup.desert_number), result.garden)

  replay(@setup, @moves) else panic("a journal has only moves that were allowed")
}

// The game before its first move. It's none for a second game whose first wasn't played to its
// shower by the rules.
fn Setup.start(self) -> Game? {
  claim never panics

  ground = desert(@desert_number)
  earlier = @in_match?.first_game else return Game(ground, @first)
  ended = try play_all(Game(ground, @first.rival()), earlier.moves)
  if not ended.has_rained() { return none }
  Game(ground, @first, carried: ended.score())
}

fn play_all(start: Game, moves: [Move]) -> Game? {
  proved require start.buried == 0
  claim never panics
  claim result == played(start, moves)
  claim if result is some(game) { is_sown_by(moves, start.garden, game.garden) }

  var game = copy start
  for done, move in moves {
    invariant played(start, moves[..done]) == game
    invariant is_sown_by(moves[..done], start.garden, game.garden)

    game.play(move) catch _ {
      prove every later in done + 1..=moves.size { played(start, moves[..later]) is none }
      return none
    }
  }

  game
}
