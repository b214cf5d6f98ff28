// How a journal grows by a move, a person's or the opponent's.
part of journal

pub fn Journal.is_opponents_turn(self) -> Bool {
  game = @game()
  @setup.opponent is not none and game.turn == :violet and not game.has_rained()
}

// It's the same game, one allowed move later.
fn Journal.follows(self, earlier: Journal) -> Bool {
  move = @moves.last() else return false
  @setup == earlier.setup
    and @take_backs() == earlier.take_backs()
    and @moves == earlier.moves + [move]
    and earlier.game().allows(move)
}

// A person's move. It's refused if the rules forbid it, or if it would be made for the opponent.
pub fn Journal.after(self, move: Move) -> Journal? {
  claim (result is not none) == (@game().allows(move) and not @is_opponents_turn())
  claim if result is some(next) { next.follows(self) and next.moves.last() == move }

  if @is_opponents_turn() or not @game().allows(move) { return none }
  Journal { ..self, moves: @moves + [move] }
}

// The opponent's move. It's decided here, so that a call can't be parted from its test.
pub fn Journal.after_opponent(self) -> Journal {
  require @is_opponents_turn()
  claim never panics
  claim result.follows(self)
  claim @setup.opponent is some(opponent) and match decide(opponent, @game(), @whim()) {
    :plant(planting) => result.moves.last() == Move.plant(planting)
    :call(verdict) => result.moves.last() == Move.call and result.verdict == verdict
  }

  rival = @setup.opponent else panic("it's the opponent's turn")
  match decide(rival, @game(), @whim()) {
    :plant(planting) => Journal { ..self, moves: @moves + [Move.plant(planting)] }
    :call(verdict) => Journal { ..self, moves: @moves + [Move.call], verdict }
  }
}

// It comes from the journal alone, so two tabs that race to save the opponent's move save the same.
// It leaves out the take-backs, so a seed that's buried again gets the same answer.
fn Journal.whim(self) -> Int { @setup.desert_number *% 100 +% @moves.size }

// A move that was worked out for some other position is dropped.
pub fn Journal.move_on_to(edit self, next: Journal) {
  claim self == if next.follows(old self) { next } else { old self }

  if next.follows(self) { self = next }
}
