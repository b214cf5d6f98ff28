// The game that's being played. It's saved in the browser after every move.
import storage
import ./rules/game { Move }
import ./rules/garden { Gardener }
import ./rules/journal { Journal, Setup }

const first_visit = Setup { desert_number: 1, opponent: none, first: :marigold }

live saved = storage.slot("game", Journal { setup: first_visit })

pub live setup = @saved.value.setup
pub live moves = @saved.value.moves
pub live current = @saved.value.game()

pub fn name_of(gardener: Gardener) -> Text {
  if gardener == :marigold { "Marigold" } else { "Violet" }
}

// The move is dropped if another tab has changed the game since this one last heard.
pub fn play(move: Move) {
  seen = @saved.value
  @saved.change(journal => {
    if journal == seen { journal = Journal { ..seen, moves: seen.moves + [move] } }
  })
}
