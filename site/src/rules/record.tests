import json
import ./garden { Gardener }
import ./helpers { SavedGame, first_game, loaded }
import ./journal { Setup, start_over }
import ./positions { burst, rout }

test "a finished match has the result of its totals, and keeps it when it's left" {
  (first, second, outcome) =
    each(("A4", "A1", Outcome.won), ("A1", "A4", :lost), ("C7", "C7", :tied))
  journal = loaded(first_game(:coyote, :marigold, burst(first)).then(burst(second)))
  expect final_result(journal) == Result { number: 1, opponent: :coyote, outcome }
  expect result_on_leaving(journal) == final_result(journal) and not is_lost_by_leaving(journal)
}

test "an unfinished match is lost by leaving once you've buried a seed in it" {
  won = first_game(:coyote, :marigold, rout())
  (saved, is_lost) = each(
    (first_game(:coyote, :marigold, []), false),
    (first_game(:coyote, :violet, rout()[..1]), false),
    (first_game(:coyote, :violet, rout()[..2]), true),
    (first_game(:coyote, :marigold, rout()[..1]), true),
    (won, true),
    (won.then([]), true),
    (won.then(burst("A1")[..15]), true),
  )
  journal = loaded(saved)
  expect final_result(journal) is none and is_lost_by_leaving(journal) == is_lost
  expect result_on_leaving(journal)?.outcome == if is_lost { some(Outcome.lost) } else { none }
}

test "taking back your only seed doesn't make a match free to leave, or to end unseen" {
  (first, seeds) = each((Gardener.marigold, 1), (:marigold, 2), (:violet, 2))
  seen = loaded(first_game(:coyote, first, rout()[..seeds]))
  var saved = copy seen
  expect saved.take_back(seen) and result_on_leaving(saved)?.outcome == :lost
  expect not start_over(edit saved, Journal(seen.setup), seen.setup)
}

test "single games and a friend's matches have no result" {
  single = Setup { desert_number: 1, opponent: :coyote, first: :marigold }
  moves = rout()[..each(3, 9)]
  journal = loaded(
    each(SavedGame { setup: single, moves }, first_game(none, :marigold, rout()).then(moves))
  )
  expect final_result(journal) is none and result_on_leaving(journal) is none
}

test "a match counts once, by the first result that it's given" (
  endings: List<(u8, Opponent, Outcome)>,
) {
  var record = Record(), firsts = Map<Int, (Opponent, Outcome)>()
  for (drawn, opponent, outcome) in endings {
    number = Int(drawn % 8)
    record.add(Result { number, opponent, outcome })
    if not firsts.has(number) { firsts[number] = (opponent, outcome) }
  }

  for opponent in Opponent.all {
    for outcome in Outcome.all {
      expect record.count(opponent, outcome)
        == firsts.count((_, first) => first == (opponent, outcome))
    }
  }

  expect json.decode<Record>(json.encode(record)) == record
}

test "a new match's number isn't in the record, and isn't that of the match that it replaces" {
  left = loaded(first_game(:coyote, :marigold, []))
  var record = Record()
  expect record.number_after(left) == 2
  for number in [3, 4] {
    record.add(Result { number, opponent: :coyote, outcome: :won })
  }

  expect record.number_after(left) == 5
}

test "a record is saved as it always was, unless it replaces one that couldn't be read" {
  saved = `{"results":[[7,["coyote","won"]]]}`
  sound = json.decode<Record>(saved)
  expect json.encode(sound) == saved and not sound.has_just_started_again()
  expect json.decode<Record>(json.encode(sound.replacing_unreadable())).has_just_started_again()
}
