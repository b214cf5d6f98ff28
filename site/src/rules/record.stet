// Your matches against the opponents, and how each ended.
import json { Json }
import ./journal { Journal }
import ./opponent { Opponent }

pub type Outcome = won | lost | tied
pub Outcome is Json

// Other files can't make one up. They get it from a journal, by the two functions below.
pub type Result {
  pub readonly number: Int,
  pub readonly opponent: Opponent,
  pub readonly outcome: Outcome,
}

// It's none until the last seed of a match against an opponent is buried.
pub fn final_result(journal: Journal) -> Result? {
  spec game = journal.game()
  spec yours = game.carried.marigold + game.score().marigold
  spec theirs = game.carried.violet + game.score().violet

  claim (result is not none)
    == (journal.setup.opponent is not none
      and journal.setup.stage() == :second_game
      and game.has_rained())
  claim if result is some(found) {
    found.is_of(journal)
      and (found.outcome == :won) == (yours > theirs)
      and (found.outcome == :lost) == (yours < theirs)
  }

  if not journal.is_over() { return none }
  lead = journal.game().total().lead_of(:marigold)
  result_of(journal, if lead > 0 { :won } else if lead < 0 { :lost } else { :tied })
}

// What the record gets if a new game replaces this one.
pub fn result_on_leaving(journal: Journal) -> Result? {
  // A match that's over keeps its true result, and any other is a loss or counts for nothing.
  claim if is_lost_by_leaving(journal) {
    result is some(found) and found.is_of(journal) and found.outcome == :lost
  } else {
    result == final_result(journal)
  }

  if is_lost_by_leaving(journal) { result_of(journal, :lost) } else { final_result(journal) }
}

pub fn is_lost_by_leaving(journal: Journal) -> Bool {
  spec game = journal.game()

  claim result
    == (journal.setup.opponent is not none and match journal.setup.stage() {
      :single_game => false
      :first_game => game.garden.buried_by(:marigold) > 0 or journal.has_taken_back(:marigold)
      :second_game => not game.has_rained()
    })

  // So a tab can't lose you a match that it isn't showing, since `start_over` then refuses.
  claim if result { journal.is_under_way() }

  if journal.setup.opponent is none or journal.setup.in_match is none or journal.is_over() {
    return false
  }

  journal.setup.stage() == :second_game
    or journal.has_taken_back(:marigold)
    or journal.game().garden.beds.any(bed => bed.plant?.owner == :marigold)
}

fn result_of(journal: Journal, outcome: Outcome) -> Result? {
  Result {
    number: try journal.setup.in_match?.number,
    opponent: try journal.setup.opponent,
    outcome,
  }
}

spec fn Result.is_of(self, journal: Journal) -> Bool {
  journal.setup.in_match?.number == @number and journal.setup.opponent == @opponent
}

// It's saved apart from the match, so that it outlives one that can't be read. Each result is
// kept under its match's number, which is what stops a match from counting twice.
pub type Record {
  results: Map<Int, (Opponent, Outcome)> = Map(),
  replaces_unreadable: Bool = false,
}
  // No result is ever changed or dropped.
  claim every method {
    every number, known in old @results { @results.get(number) == known }
  }
  // Nor is it forgotten that an earlier record was lost.
  claim every method {
    if old @replaces_unreadable { @replaces_unreadable }
  }

pub Record is Json { omits_defaults = true }

pub fn Record.new() -> Record { Record {} }

pub fn Record.replacing_unreadable(take self) -> Record {
  Record { ..self, replaces_unreadable: true }
}

// The page says that the record has started again until it has a second match.
pub fn Record.has_just_started_again(self) -> Bool { @replaces_unreadable and @results.size < 2 }

pub fn Record.add(edit self, ending: Result) {
  spec is_new = not (old @results).has(ending.number)

  // A match adds one to its own count, the first time, and changes nothing after that.
  claim @results.has(ending.number) and (is_new or identical(self, old self))
  claim every opponent: Opponent, outcome: Outcome {
    is_this_count = is_new and opponent == ending.opponent and outcome == ending.outcome
    @count(opponent, outcome) == old @count(opponent, outcome) + if is_this_count { 1 } else { 0 }
  }

  if not @results.has(ending.number) { @results[ending.number] = (ending.opponent, ending.outcome) }
}

pub fn Record.count(self, opponent: Opponent, outcome: Outcome) -> Int {
  @results.count((_, known) => known == (opponent, outcome))
}

// A number for the match that replaces `left`, whose own result may be yet to come.
pub fn Record.number_after(self, left: Journal) -> Int {
  claim not @results.has(result) and left.setup.in_match?.number != result

  var number = @results.size + 1
  while @results.has(number) or left.setup.in_match?.number == number { number += 1 }
  number
}
