// Which seed can be taken back, and what that does to a journal.
part of journal

// `at` is where the seed stood among the moves, and so how many were left once it had gone.
pub data TakeBack { gardener: Gardener, planting: Planting, at: Size }

fn Journal.take_backs(self) -> List<TakeBack> { @taken_back else [] }

pub fn Journal.has_taken_back(self, gardener: Gardener) -> Bool {
  @take_backs().any(spent => spent.gardener == gardener)
}

// Who made this move.
fn Journal.mover(self, at: Int) -> Gardener {
  proved require 0 <= at < @moves.size
  claim never panics

  if @setup.start() is some(start) {
    proof earlier_moves_were_allowed(start, @moves, at)
  }

  replay(@setup, @moves[..at])?.turn else panic("a journal has only moves that were allowed")
}

// The seed that Take back would return, if any.
pub fn Journal.allowed_take_back(self) -> TakeBack? {
  claim never panics
  claim every slip: TakeBack { (result == slip) == @may_take_back(slip) }

  if @game().has_rained() { return none }
  for at, move in reverse @moves {
    gardener = @mover(at)
    if not @setup.is_person(gardener) { continue }
    :plant(planting) = move else return none
    if @has_taken_back(gardener) { return none }
    return TakeBack { gardener, planting, at }
  }

  none
}

// It hasn't rained, this seed is the newest move that a person made, and its owner has their
// take-back.
spec fn Journal.may_take_back(self, slip: TakeBack) -> Bool {
  not @game().has_rained()
    and @moves.get(slip.at) == Move.plant(slip.planting)
    and @mover(slip.at) == slip.gardener
    and @setup.is_person(slip.gardener)
    and not @has_taken_back(slip.gardener)
    and every later in slip.at + 1..@moves.size { not @setup.is_person(@mover(later)) }
}

// `seen` is the game that the player was looking at. Returns whether a seed was taken back.
pub fn Journal.take_back(edit self, seen: Journal) -> Bool {
  claim never panics
  claim result == (old self == seen and seen.allowed_take_back() is not none)
  claim result or self == old self
  claim if result and seen.allowed_take_back() is some(slip) {
    @moves == seen.moves[..slip.at]
      and @take_backs() == seen.take_backs() + [slip]
      and @game().turn == slip.gardener
  }

  if self != seen { return false }
  slip = @allowed_take_back() else return false
  moves = seen.moves[..slip.at]
  verdict = if moves.has(:call) { seen.verdict } else { none }
  self = Journal { ..seen, moves, verdict, taken_back: seen.take_backs() + [slip] }
  true
}

// The newest take-back, if nobody has moved since.
pub fn Journal.just_taken_back(self) -> TakeBack? {
  newest = try @take_backs().last()
  if newest.at == @moves.size { newest } else { none }
}
