// The game or match that's being played. It's saved in the browser after every move or take-back.
import storage
import widgets/toasts
import ./record_book
import ./rules/game { Move }
import ./rules/garden { Gardener }
import ./rules/journal { Journal, Match, Setup, start_over }
import ./rules/opponent { Opponent }
import ./rules/record { final_result, result_on_leaving }

const first_visit = Setup { desert_number: 1, opponent: :jackrabbit, first: :marigold }

live saved = storage.slot("game", Journal(first_visit))

pub live saved_game = @saved.value
pub live setup = @saved_game.setup
pub live stage = @setup.stage()
pub live moves = @saved_game.moves
pub live opponent_verdict = @saved_game.verdict
pub live current = @saved_game.game()
pub live is_game_unreadable = @saved.is_unreadable
pub live is_under_way = @saved_game.is_under_way()

// The gardener whose pouch and chances the page shows.
pub live player: Gardener = if @setup.opponent is none { @current.turn } else { :marigold }
pub live can_play = not @current.has_rained() and @current.turn == @player
pub live is_opponents_turn = @saved_game.is_opponents_turn()
pub live can_take_back = @saved_game.allowed_take_back() is not none
pub live just_taken_back = @saved_game.just_taken_back()

pub fn start(rival: Opponent?, first: Gardener, is_match: Bool) {
  // A match needs a number that no other tab has recorded.
  recorded = record_book.read_again()
  seen = @saved_game
  fresh = Setup { desert_number: Random.below(1_000_000), opponent: rival, first }
  left = @saved.change(newest => {
    before = copy newest
    in_match = if is_match { some(Match { number: recorded.number_after(before) }) } else { none }
    if start_over(edit newest, seen, Setup { ..fresh, in_match }) { some(before) } else { none }
  })

  match left {
    some(ended) => record_book.add(result_on_leaving(ended))
    none => toasts.show("This game is under way in another tab. To end it, choose New game.")
  }
}

pub fn start_second_game() {
  seen = @saved_game
  if not @saved.change(newest => journal.start_second_game(edit newest, seen)) {
    toasts.show("Another tab has moved on from that game.")
  }
}

pub fn take_back() {
  seen = @saved_game
  if not @saved.change(newest => newest.take_back(seen)) {
    toasts.show("Another tab has changed this game, so nothing was taken back.")
  }
}

pub fn play(move: Move) {
  save(@saved_game.after(move) else panic("the page only offers moves that are allowed"))
}

// The move is dropped if another tab has changed the game since this one last heard.
pub fn save(next: Journal) {
  @saved.change(newest => newest.move_on_to(next))
  record_book.add(final_result(@saved_game))
}

// The last seed may have been saved without the record, if the browser's storage was full.
task catch_up_the_record { record_book.add(final_result(@saved_game)) }
