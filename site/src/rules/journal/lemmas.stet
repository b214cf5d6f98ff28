// Facts about a list of moves that take an induction. They're only steps in other proofs.
part of journal

proof fn earlier_moves_were_allowed(start: Game, moves: [Move], at: Int) {
  require 0 <= at <= moves.size
  claim if played(start, moves) is not none { played(start, moves[..at]) is not none }

  if at < moves.size {
    earlier_moves_were_allowed(start, moves[..moves.size - 1], at)
  }
}

// A game is the one in which the shower was called, with the rival's seeds since then.
proof fn after_the_call(start: Game, moves: [Move], at: Int) {
  require 0 <= at < moves.size, moves[at] == :call
  claim if played(start, moves) is some(game) {
    played(start, moves[..at]) is some(before) and is_answered_by(before, moves[at + 1..], game)
  }

  if at < moves.size - 1 { after_the_call(start, moves[..moves.size - 1], at) }
}

spec fn is_answered_by(before: Game, answer: [Move], game: Game) -> Bool {
  rival = before.turn.rival()
  before.allows(:call)
    and game.caller == before.turn
    and game.carried == before.carried
    and game.turn == rival
    and game.seeds_to_go() == 2 - answer.size
    and match answer {
      [] => game.garden == before.garden
      [:plant(first)] =>
        before.garden.allows(rival, first) and game.garden == before.garden.after(rival, first)
      [:plant(first), :plant(second)] => can_reply(before.garden, before.turn, first, second)
        and game.garden == before.garden.after(rival, first).after(rival, second)
      else => false
    }
}
