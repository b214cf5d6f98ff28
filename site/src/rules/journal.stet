// A game as it's saved: how it was set up, the moves so far, and the seeds that were taken back.
import json { Json }
import ./bloom { Score, bloom, bloom_ignores_owners }
import ./desert { desert }
import ./game { Game, Move }
import ./garden { Garden, Gardener, Planting }
import ./opponent { Opponent, decide }
import ./outlook { weigh }
import ./plots { Plot }
import ./replies { Verdict, can_reply, lead_after, test_call }

// An opponent always plays violet. With none, two people share the page.
// `first` plants first in this game.
pub data Setup { desert_number: Int, opponent: Opponent?, first: Gardener, in_match: Match? = none }
pub Setup is Json

// `number` tells a match from the others in the record. The first game is kept here during the
// second, with no setup of its own, so a match can't have two deserts or let a gardener start
// twice.
pub data Match { number: Int, first_game: FirstGame? = none }
pub data FirstGame { moves: List<Move>, verdict: Verdict? }

pub type Stage = single_game | first_game | second_game

pub fn Setup.stage(self) -> Stage {
  in_match = @in_match else return :single_game
  if in_match.first_game is none { :first_game } else { :second_game }
}

// In a second game, this is how the first was set up. Any other game is its own beginning.
pub fn Setup.at_the_beginning(self) -> Setup {
  some(Match { number, first_game: some(_) }) = @in_match else return self
  Setup { ..self, first: @first.rival(), in_match: Match { number } }
}

fn Setup.is_person(self, gardener: Gardener) -> Bool { @opponent is none or gardener == :marigold }

// `at` is where the seed stood among the moves, and so how many were left once it had gone.
pub data TakeBack { gardener: Gardener, planting: Planting, at: Size }

// `verdict` is what the opponent found when it tested its call.
pub type Journal {
  pub readonly setup: Setup,
  pub readonly moves: List<Move> = [],
  pub readonly verdict: Verdict? = none,
  // It's none until the first, so that a game without one is saved as it always was.
  taken_back: List<TakeBack>? = none,
} where replay(setup, moves) is not none
  // This is proved of every journal that the page makes, and tested on each one that it loads.
  claim fits_the_call(@setup, @moves, @verdict)
  claim if @setup.in_match?.first_game is some(earlier) {
    fits_the_call(@setup.at_the_beginning(), earlier.moves, earlier.verdict)
  }
  // Nobody takes back more than one seed in a game.
  claim if @taken_back is some(all) {
    Gardener.all.all(gardener => all.count(spent => spent.gardener == gardener) <= 1)
  }
  // A move goes only by spending a take-back, which is never given back. A game that has had its
  // shower stays as it is.
  claim every method {
    @setup == old @setup
      and (old @take_backs()).is_prefix_of(@take_backs())
      and ((old @moves).is_prefix_of(@moves) or @take_backs().size > old @take_backs().size)
      and if old @game().has_rained() { self == old self }
  }
  // A person's call stands, and so does every move before it.
  claim every method {
    every at, move in old @moves {
      if move is :call and @setup.is_person((old self).mover(at)) {
        (old @moves)[..at + 1].is_prefix_of(@moves)
      }
    }
  }

pub Journal is Json

// If the opponent has called, this is the true verdict on that call, and a risk that it dares to
// take. Otherwise there's no verdict.
fn fits_the_call(setup: Setup, moves: [Move], verdict: Verdict?) -> Bool {
  rival = setup.opponent else return verdict is none
  at = moves.find(:call) else return verdict is none
  before = replay(setup, moves[..at]) else return false
  if before.turn == :marigold { return verdict is none }
  found = verdict else return false
  before.allows(:call)
    and found == test_call(before.garden, :violet, before.carried_by(:violet))
    and rival.dares(found)
}

pub fn Journal.new(setup: Setup) -> Journal {
  proved require setup.stage() != :second_game

  Journal { setup }
}

pub fn Journal.game(self) -> Game {
  claim never panics
  claim @setup.start() is some(start) and played(start, @moves) == result
  claim is_sown_by(@moves, desert(@setup.desert_number), result.garden)

  replay(@setup, @moves) else panic("a journal has only moves that were allowed")
}

pub fn Journal.is_opponents_turn(self) -> Bool {
  game = @game()
  @setup.opponent is not none and game.turn == :violet and not game.has_rained()
}

// It's the same game, one allowed move later.
fn Journal.follows(self, earlier: Journal) -> Bool {
  move = @moves.last() else return false
  @setup == earlier.setup
    and @take_backs() == earlier.take_backs()
    and @moves == earlier.moves + [move]
    and earlier.game().allows(move)
}

// A person's move. It's refused if the rules forbid it, or if it would be made for the opponent.
pub fn Journal.after(self, move: Move) -> Journal? {
  claim (result is not none) == (@game().allows(move) and not @is_opponents_turn())
  claim if result is some(next) { next.follows(self) and next.moves.last() == move }

  if @is_opponents_turn() or not @game().allows(move) { return none }
  Journal { ..self, moves: @moves + [move] }
}

// The opponent's move. It's decided here, so that a call can't be parted from its test.
pub fn Journal.after_opponent(self) -> Journal {
  require @is_opponents_turn()
  claim never panics
  claim result.follows(self)
  claim @setup.opponent is some(opponent) and match decide(opponent, @game(), @whim()) {
    :plant(planting) => result.moves.last() == Move.plant(planting)
    :call(verdict) => result.moves.last() == Move.call and result.verdict == verdict
  }

  rival = @setup.opponent else panic("it's the opponent's turn")
  match decide(rival, @game(), @whim()) {
    :plant(planting) => Journal { ..self, moves: @moves + [Move.plant(planting)] }
    :call(verdict) => Journal { ..self, moves: @moves + [Move.call], verdict }
  }
}

// It comes from the journal alone, so two tabs that race to save the opponent's move save the same.
// It leaves out the take-backs, so a seed that's buried again gets the same answer.
fn Journal.whim(self) -> Int { @setup.desert_number *% 100 +% @moves.size }

// A move that was worked out for some other position is dropped.
pub fn Journal.move_on_to(edit self, next: Journal) {
  claim self == if next.follows(old self) { next } else { old self }

  if next.follows(self) { self = next }
}

fn Journal.take_backs(self) -> List<TakeBack> { @taken_back else [] }

pub fn Journal.has_taken_back(self, gardener: Gardener) -> Bool {
  @take_backs().any(spent => spent.gardener == gardener)
}

// Who made this move.
fn Journal.mover(self, at: Int) -> Gardener {
  proved require 0 <= at < @moves.size
  claim never panics

  if @setup.start() is some(start) {
    proof earlier_moves_were_allowed(start, @moves, at)
  }

  replay(@setup, @moves[..at])?.turn else panic("a journal has only moves that were allowed")
}

// The seed that Take back would return, if any.
pub fn Journal.allowed_take_back(self) -> TakeBack? {
  claim never panics
  claim every slip: TakeBack { (result == slip) == @may_take_back(slip) }

  if @game().has_rained() { return none }
  for at, move in reverse @moves {
    gardener = @mover(at)
    if not @setup.is_person(gardener) { continue }
    :plant(planting) = move else return none
    if @has_taken_back(gardener) { return none }
    return TakeBack { gardener, planting, at }
  }

  none
}

// It hasn't rained, this seed is the newest move that a person made, and its owner has their
// take-back.
spec fn Journal.may_take_back(self, slip: TakeBack) -> Bool {
  not @game().has_rained()
    and @moves.get(slip.at) == Move.plant(slip.planting)
    and @mover(slip.at) == slip.gardener
    and @setup.is_person(slip.gardener)
    and not @has_taken_back(slip.gardener)
    and every later in slip.at + 1..@moves.size { not @setup.is_person(@mover(later)) }
}

// `seen` is the game that the player was looking at. Returns whether a seed was taken back.
pub fn Journal.take_back(edit self, seen: Journal) -> Bool {
  claim never panics
  claim result == (old self == seen and seen.allowed_take_back() is not none)
  claim result or self == old self
  claim if result and seen.allowed_take_back() is some(slip) {
    @moves == seen.moves[..slip.at]
      and @take_backs() == seen.take_backs() + [slip]
      and @game().turn == slip.gardener
  }

  if self != seen { return false }
  slip = @allowed_take_back() else return false
  moves = seen.moves[..slip.at]
  verdict = if moves.has(:call) { seen.verdict } else { none }
  self = Journal { ..seen, moves, verdict, taken_back: seen.take_backs() + [slip] }
  true
}

// The newest take-back, if nobody has moved since.
pub fn Journal.just_taken_back(self) -> TakeBack? {
  newest = try @take_backs().last()
  if newest.at == @moves.size { newest } else { none }
}

pub fn Journal.is_between_games(self) -> Bool {
  @setup.stage() == :first_game and @game().has_rained()
}

// A single game has had its shower, or a match has had both.
pub fn Journal.is_over(self) -> Bool { @setup.stage() != :first_game and @game().has_rained() }

pub fn Journal.is_under_way(self) -> Bool {
  has_begun = not @moves.is_empty() or not @take_backs().is_empty()
  (@setup.stage() == :second_game or has_begun) and not @is_over()
}

// `seen` is the game that the player was looking at. Returns whether the new one was begun.
pub fn start_over(edit saved: Journal, seen: Journal, setup: Setup) -> Bool {
  spec is_untouched = old (saved.moves.is_empty() and saved.take_backs().is_empty())

  proved require setup.stage() != :second_game

  // It's refused just when it would end a game or a match with moves that the player hasn't seen.
  claim result
    == old (saved == seen or match saved.setup.stage() {
      :single_game => is_untouched or saved.game().has_rained()
      :first_game => is_untouched
      :second_game => saved.game().has_rained()
    })

  claim if result { saved.setup == setup and saved.moves.is_empty() } else { saved == old saved }

  if saved.is_under_way() and saved != seen { return false }
  saved = Journal(setup)
  true
}

// Returns whether it was begun, which it is only from the end of the first game that was `seen`.
pub fn start_second_game(edit saved: Journal, seen: Journal) -> Bool {
  // So there's no third game, and a second that has been begun can't be restarted.
  claim result
    == old (saved == seen and saved.setup.stage() == :first_game and saved.game().has_rained())
  claim result or saved == old saved

  // It's the same match, and the first game is kept as it ended.
  claim if result {
    saved.setup.at_the_beginning() == seen.setup
      and saved.setup.in_match?.first_game == FirstGame { moves: seen.moves, verdict: seen.verdict }
  }

  // The same desert is bare again, the other gardener starts, both have a take-back, and just that
  // game's score is carried.
  claim if result {
    game = saved.game()
    saved.moves.is_empty()
      and saved.take_backs().is_empty()
      and game.garden == desert(seen.setup.desert_number)
      and game.turn != seen.setup.first
      and game.carried == seen.game().score()
  }

  if saved != seen or not saved.is_between_games() { return false }
  Journal { setup, moves, verdict, taken_back: _ } = seen
  number = setup.in_match?.number else panic("only a match has two games")
  in_match = Match { number, first_game: FirstGame { moves, verdict } }
  saved = Journal { setup: Setup { ..setup, first: setup.first.rival(), in_match } }
  true
}

// It's none for a second game whose first wasn't played to its shower by the rules.
fn Setup.start(self) -> Game? {
  claim never panics

  ground = desert(@desert_number)
  earlier = @in_match?.first_game else return Game(ground, @first)
  ended = try play_all(Game(ground, @first.rival()), earlier.moves)
  if not ended.has_rained() { return none }
  Game(ground, @first, carried: ended.score())
}

fn replay(setup: Setup, moves: [Move]) -> Game? {
  claim never panics
  claim if setup.start() is some(start) { result == played(start, moves) } else { result is none }
  claim if result is some(game) { is_sown_by(moves, desert(setup.desert_number), game.garden) }

  play_all(try setup.start(), moves)
}

fn play_all(start: Game, moves: [Move]) -> Game? {
  proved require start.buried == 0
  claim never panics
  claim result == played(start, moves)
  claim if result is some(game) { is_sown_by(moves, start.garden, game.garden) }

  var game = copy start
  for done, move in moves {
    invariant played(start, moves[..done]) == game
    invariant is_sown_by(moves[..done], start.garden, game.garden)

    game.play(move) catch _ {
      prove every later in done + 1..=moves.size { played(start, moves[..later]) is none }
      return none
    }
  }

  game
}

// This is `play_all` from the last move back, which is how a journal grows.
spec fn played(start: Game, moves: [Move]) -> Game? {
  claim if result is some(game) {
    (game.caller is none) == (start.caller is none and not moves.has(:call))
      and game.carried == start.carried
  }

  last = moves.last() else return start
  var game = try played(start, moves[..moves.size - 1])
  game.play(last) catch _ { return none }
  game
}

proof fn earlier_moves_were_allowed(start: Game, moves: [Move], at: Int) {
  require 0 <= at <= moves.size
  claim if played(start, moves) is not none { played(start, moves[..at]) is not none }

  if at < moves.size {
    earlier_moves_were_allowed(start, moves[..moves.size - 1], at)
  }
}

// The garden has this ground's soil, the seeds of these moves, and no others.
spec fn is_sown_by(moves: [Move], ground: Garden, garden: Garden) -> Bool {
  (every plot: Plot { garden.beds[plot].soil == ground.beds[plot].soil })
    and every planting: Planting {
      moves.has(:plant(planting)) == (garden.beds[planting.plot].plant?.seed == planting.seed)
    }
}

// The same seeds in the same plots of a desert give the same bloom. It doesn't matter in what order
// they were buried, who buried each, or who called the shower, if anyone did.
pub proof fn same_seeds_bloom_alike(one: Journal, other: Journal) {
  require desert(one.setup.desert_number) == desert(other.setup.desert_number)
  require every planting: Planting {
    one.moves.has(:plant(planting)) == other.moves.has(:plant(planting))
  }

  claim bloom(one.game().garden) == bloom(other.game().garden)

  (first, second) = (one.game().garden, other.game().garden)
  prove every plot: Plot {
    first.beds[plot].plant?.seed == second.beds[plot].plant?.seed
  } by {
    seed = first.beds[plot].plant?.seed else second.beds[plot].plant?.seed else :poppy
    prove one.moves.has(:plant(Planting { seed, plot }))
      == other.moves.has(:plant(Planting { seed, plot }))
  }

  bloom_ignores_owners(first, second)
}

// A person buries a seed, and presses Take back before the opponent has answered or after.
pub proof fn a_take_back_restores_the_game(before: Journal, planting: Planting, waits: Bool) {
  require before.after(:plant(planting)) is not none

  spec planted = before.after(:plant(planting)) else before
  spec seen = if waits and planted.is_opponents_turn() { planted.after_opponent() } else { planted }

  claim (after_take_back(seen) is none)
    == (seen.game().has_rained() or before.has_taken_back(before.game().turn))
  claim if after_take_back(seen) is some(now) {
    now.moves == before.moves and now.game() == before.game() and now.verdict == before.verdict
  }

  slip = TakeBack { gardener: before.game().turn, planting, at: before.moves.size }
  prove seen.moves[..slip.at] == before.moves and seen.moves[slip.at] == Move.plant(planting)
  prove seen.mover(slip.at) == slip.gardener and seen.setup.is_person(slip.gardener)
  prove every later in slip.at + 1..seen.moves.size {
    seen.moves[..later] == planted.moves and not seen.setup.is_person(seen.mover(later))
  }

  prove seen.has_taken_back(slip.gardener) == before.has_taken_back(slip.gardener)
  prove if seen.allowed_take_back() is some(found) { seen.may_take_back(found) and found == slip }
  prove (seen.allowed_take_back() == slip) == seen.may_take_back(slip)
}

spec fn after_take_back(seen: Journal) -> Journal? {
  var saved = copy seen
  if saved.take_back(seen) { saved } else { none }
}

// The opponent answers the same moves in the same way, whatever was taken back on the way to them.
pub proof fn the_same_seed_gets_the_same_answer(one: Journal, other: Journal) {
  require one.setup == other.setup, one.moves == other.moves, one.is_opponents_turn()

  claim other.is_opponents_turn()
  claim one.after_opponent().moves == other.after_opponent().moves
}

// This holds of a match at any point, and of one that was loaded.
pub proof fn only_the_first_score_is_carried(journal: Journal) {
  spec setup = journal.setup

  claim if setup.in_match?.first_game is some(earlier) {
    alone = Setup {
      desert_number: setup.desert_number,
      opponent: setup.opponent,
      first: setup.first.rival(),
    }

    replay(alone, earlier.moves) is some(ended)
      and ended.has_rained()
      and journal.game().carried == ended.score()
  } else {
    journal.game().carried == Score {}
  }
}

// This is the verdict as the page shows it, beside the game as it now stands.
pub proof fn a_verdict_comes_true(journal: Journal) {
  spec game = journal.game()

  // There's a verdict just when the shower was called by the opponent.
  claim (journal.verdict is not none)
    == (journal.setup.opponent is not none and game.caller == :violet)

  // Whatever you then bury, the game ends no worse for the opponent than the verdict said.
  claim if game.has_rained() and journal.verdict is some(verdict) {
    game.total().lead_of(:violet) >= verdict.strongest.lead
  }

  // The tortoise wins every game that it calls, or the match if that's a second game.
  claim if game.has_rained() and journal.setup.opponent == :tortoise and game.caller == :violet {
    game.total().lead_of(:violet) > 0
  }

  if journal.setup.start() is some(start) and journal.moves.find(:call) is some(at) {
    after_the_call(start, journal.moves, at)
    if replay(journal.setup, journal.moves[..at]) is some(before)
        and journal.verdict is some(verdict)
        and journal.moves[at + 1..] is [:plant(first), :plant(second)] {
      // The two seeds that were buried are one of the pairs that were tested.
      carried = before.carried_by(:violet)
      prove verdict == test_call(before.garden, :violet, carried)
      prove lead_after(before.garden, :violet, carried, first, second) >= verdict.strongest.lead
    }
  }
}

// Whoever calls, person or opponent, gets the bonus and does at least as well as the scales said.
pub proof fn the_scales_come_true(journal: Journal, at: Int, before: Game) {
  spec game = journal.game()

  require 0 <= at < journal.moves.size, journal.moves[at] == :call, game.has_rained()
  require replay(journal.setup, journal.moves[..at]) == before

  claim game.caller == before.turn and before.allows(:call)
  claim game.total().lead_of(before.turn) >= weigh(before).call.strongest.lead

  // A sure win wins, whatever two seeds follow. In a second game, it wins the match.
  claim if weigh(before).call.upsets == 0 { game.total().lead_of(before.turn) > 0 }

  if journal.setup.start() is some(start) { after_the_call(start, journal.moves, at) }
}

// A game is the one in which the shower was called, with the rival's seeds since then.
proof fn after_the_call(start: Game, moves: [Move], at: Int) {
  require 0 <= at < moves.size, moves[at] == :call
  claim if played(start, moves) is some(game) {
    played(start, moves[..at]) is some(before) and is_answered_by(before, moves[at + 1..], game)
  }

  if at < moves.size - 1 { after_the_call(start, moves[..moves.size - 1], at) }
}

spec fn is_answered_by(before: Game, answer: [Move], game: Game) -> Bool {
  rival = before.turn.rival()
  before.allows(:call)
    and game.caller == before.turn
    and game.carried == before.carried
    and game.turn == rival
    and game.seeds_to_go() == 2 - answer.size
    and match answer {
      [] => game.garden == before.garden
      [:plant(first)] =>
        before.garden.allows(rival, first) and game.garden == before.garden.after(rival, first)
      [:plant(first), :plant(second)] => can_reply(before.garden, before.turn, first, second)
        and game.garden == before.garden.after(rival, first).after(rival, second)
      else => false
    }
}
