// The game or match that's being played. It's saved in the browser after every move or take-back.
import storage
import worker
import widgets/toasts
import ./record_book
import ./rules/game { Move }
import ./rules/garden { Gardener }
import ./rules/journal { Journal, Match, Setup, start_over }
import ./rules/opponent { Opponent }
import ./rules/record { final_result, result_on_leaving }

const first_visit = Setup { desert_number: 1, opponent: :jackrabbit, first: :marigold }

// The player gets this long to see their own seed land, and the opponent thinks meanwhile.
const opponent_pause = 700ms

live saved = storage.slot("game", Journal(first_visit))

pub live setup = @saved.value.setup
pub live stage = @setup.stage()
pub live moves = @saved.value.moves
pub live opponent_verdict = @saved.value.verdict
pub live current = @saved.value.game()
pub live is_game_unreadable = @saved.is_unreadable
pub live is_under_way = @saved.value.is_under_way()
pub live is_lost_by_leaving = record.is_lost_by_leaving(@saved.value)

// The gardener whose pouch and chances the page shows.
pub live player: Gardener = if @setup.opponent is none { @current.turn } else { :marigold }
pub live can_play = not @current.has_rained() and @current.turn == @player
pub live is_opponents_turn = @saved.value.is_opponents_turn()
pub live can_take_back = @saved.value.allowed_take_back() is not none
pub live just_taken_back = @saved.value.just_taken_back()

// This follows "win" or "lose" wherever the page judges a second game.
pub live the_match: Text = if @stage == :second_game { " the match" } else { "" }

pub fn name_of(gardener: Gardener) -> Text {
  match (gardener, @setup.opponent) {
    (:marigold, none) => "Marigold"
    (:violet, none) => "Violet"
    (:marigold, some(_)) => "You"
    (:violet, some(rival)) => rival.title
  }
}

pub fn start(rival: Opponent?, first: Gardener, is_match: Bool) {
  // A match needs a number that no other tab has recorded.
  recorded = record_book.read_again()
  seen = @saved.value
  fresh = Setup { desert_number: Random.below(1_000_000), opponent: rival, first }
  left = @saved.change(newest => {
    before = copy newest
    in_match = if is_match { some(Match { number: recorded.number_after(before) }) } else { none }
    if start_over(edit newest, seen, Setup { ..fresh, in_match }) { some(before) } else { none }
  })

  match left {
    some(ended) => record_book.add(result_on_leaving(ended))
    none => toasts.show("This game is under way in another tab. To end it, choose New game.")
  }
}

pub fn start_second_game() {
  seen = @saved.value
  if not @saved.change(newest => journal.start_second_game(edit newest, seen)) {
    toasts.show("Another tab has moved on from that game.")
  }
}

pub fn take_back() {
  seen = @saved.value
  if not @saved.change(newest => newest.take_back(seen)) {
    toasts.show("Another tab has changed this game, so nothing was taken back.")
  }
}

pub fn play(move: Move) {
  save(@saved.value.after(move) else panic("the page only offers moves that are allowed"))
}

// The move is dropped if another tab has changed the game since this one last heard.
fn save(next: Journal) {
  @saved.change(newest => newest.move_on_to(next))
  record_book.add(final_result(@saved.value))
}

// The last seed may have been saved without the record, if the browser's storage was full.
task catch_up_the_record { record_book.add(final_result(@saved.value)) }

task play_opponent {
  run while @is_opponents_turn
  restart on @saved.value

  seen = @saved.value
  began = Clock.monotonic()
  next = await worker.run(() => seen.after_opponent())
  await sleep(max(opponent_pause - (Clock.monotonic() - began), 0s))

  // If a worker can't be loaded, it's better to hold up the page for a moment than never to move.
  save(next else seen.after_opponent())
}
