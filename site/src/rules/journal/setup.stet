// How a game or a match is set up, and when one game may give way to the next.
part of journal

// An opponent always plays violet. With none, two people share the page.
// `first` plants first in this game.
pub data Setup { desert_number: Int, opponent: Opponent?, first: Gardener, in_match: Match? = none }
pub Setup is Json

// `number` tells a match from the others in the record. The first game is kept here during the
// second, with no setup of its own, so a match can't have two deserts or let a gardener start
// twice.
pub data Match { number: Int, first_game: FirstGame? = none }
pub data FirstGame { moves: List<Move>, verdict: Verdict? }

pub type Stage = single_game | first_game | second_game

pub fn Setup.stage(self) -> Stage {
  in_match = @in_match else return :single_game
  if in_match.first_game is none { :first_game } else { :second_game }
}

// In a second game, this is how the first was set up. Any other game is its own beginning.
pub fn Setup.at_the_beginning(self) -> Setup {
  some(Match { number, first_game: some(_) }) = @in_match else return self
  Setup { ..self, first: @first.rival(), in_match: Match { number } }
}

fn Setup.is_person(self, gardener: Gardener) -> Bool { @opponent is none or gardener == :marigold }

pub fn Journal.is_between_games(self) -> Bool {
  @setup.stage() == :first_game and @game().has_rained()
}

// A single game has had its shower, or a match has had both.
pub fn Journal.is_over(self) -> Bool { @setup.stage() != :first_game and @game().has_rained() }

pub fn Journal.is_under_way(self) -> Bool {
  has_begun = not @moves.is_empty() or not @take_backs().is_empty()
  (@setup.stage() == :second_game or has_begun) and not @is_over()
}

// `seen` is the game that the player was looking at. Returns whether the new one was begun.
pub fn start_over(edit saved: Journal, seen: Journal, setup: Setup) -> Bool {
  spec is_untouched = old (saved.moves.is_empty() and saved.take_backs().is_empty())

  proved require setup.stage() != :second_game

  // It's refused just when it would end a game or a match with moves that the player hasn't seen.
  claim result
    == old (saved == seen or match saved.setup.stage() {
      :single_game => is_untouched or saved.game().has_rained()
      :first_game => is_untouched
      :second_game => saved.game().has_rained()
    })

  claim if result { saved.setup == setup and saved.moves.is_empty() } else { saved == old saved }

  if saved.is_under_way() and saved != seen { return false }
  saved = Journal(setup)
  true
}

// Returns whether it was begun, which it is only from the end of the first game that was `seen`.
pub fn start_second_game(edit saved: Journal, seen: Journal) -> Bool {
  // So there's no third game, and a second that has been begun can't be restarted.
  claim result
    == old (saved == seen and saved.setup.stage() == :first_game and saved.game().has_rained())
  claim result or saved == old saved

  // It's the same match, and the first game is kept as it ended.
  claim if result {
    saved.setup.at_the_beginning() == seen.setup
      and saved.setup.in_match?.first_game == FirstGame { moves: seen.moves, verdict: seen.verdict }
  }

  // The same desert is bare again, the other gardener starts, both have a take-back, and just that
  // game's score is carried.
  claim if result {
    game = saved.game()
    saved.moves.is_empty()
      and saved.take_backs().is_empty()
      and game.garden == desert(seen.setup.desert_number)
      and game.turn != seen.setup.first
      and game.carried == seen.game().score()
  }

  if saved != seen or not saved.is_between_games() { return false }
  Journal { setup, moves, verdict, taken_back: _ } = seen
  number = setup.in_match?.number else panic("only a match has two games")
  in_match = Match { number, first_game: FirstGame { moves, verdict } }
  saved = Journal { setup: Setup { ..setup, first: setup.first.rival(), in_match } }
  true
}
