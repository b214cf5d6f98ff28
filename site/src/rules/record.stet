// Your matches against the opponents, and how each ended.
import json { Json }
import ./journal { Journal }
import ./opponent { Opponent }

pub type Outcome = won | lost | tied
pub Outcome is Json

// Other files can't make one up. They get it from a journal, by the two functions below.
pub type Result {
  pub readonly number: Int,
  pub readonly opponent: Opponent,
  pub readonly outcome: Outcome,
}

pub Result is Json

// It's none until the last seed of a match against an opponent is buried.
pub fn final_result(journal: Journal) -> Result? {
  spec game = journal.game()
  spec yours = game.carried.marigold + game.score().marigold
  spec theirs = game.carried.violet + game.score().violet

  claim (result is not none)
    == (journal.setup.opponent is not none
      and journal.setup.stage() == :second_game
      and game.has_rained())
  claim if result is some(found) {
    found.is_of(journal)
      and (found.outcome == :won) == (yours > theirs)
      and (found.outcome == :lost) == (yours < theirs)
  }

  if not journal.is_over() { return none }
  lead = journal.game().total().lead_of(:marigold)
  result_of(journal, if lead > 0 { :won } else if lead < 0 { :lost } else { :tied })
}

// What the record gets if a new game replaces this one.
pub fn result_on_leaving(journal: Journal) -> Result? {
  // A match that's over keeps its true result, and any other is a loss or counts for nothing.
  claim if is_lost_by_leaving(journal) {
    result is some(found) and found.is_of(journal) and found.outcome == :lost
  } else {
    result == final_result(journal)
  }

  if is_lost_by_leaving(journal) { result_of(journal, :lost) } else { final_result(journal) }
}

pub fn is_lost_by_leaving(journal: Journal) -> Bool {
  spec game = journal.game()

  claim result
    == (journal.setup.opponent is not none and match journal.setup.stage() {
      :single_game => false
      :first_game => game.garden.buried_by(:marigold) > 0
      :second_game => not game.has_rained()
    })

  // So a tab can't lose you a match that it isn't showing, since `start_over` then refuses.
  claim if result { journal.is_under_way() }

  if journal.setup.opponent is none or journal.setup.in_match is none or journal.is_over() {
    return false
  }

  journal.setup.stage() == :second_game
    or journal.game().garden.beds.any(bed => bed.plant?.owner == :marigold)
}

fn result_of(journal: Journal, outcome: Outcome) -> Result? {
  Result {
    number: try journal.setup.in_match?.number,
    opponent: try journal.setup.opponent,
    outcome,
  }
}

spec fn Result.is_of(self, journal: Journal) -> Bool {
  journal.setup.in_match?.number == @number and journal.setup.opponent == @opponent
}

// It's saved apart from the match, so that it outlives one that can't be read. The numbers are what
// stop a match from counting twice.
pub type Record { pub readonly results: List<Result> = [] }
  // No match is in it twice, and no result is ever changed or dropped.
  claim @results.all_distinct(result => result.number)
  claim every method { (old @results).is_prefix_of(@results) }

pub Record is Json

pub fn Record.new() -> Record { Record {} }

fn Record.has(self, number: Int) -> Bool { @results.any(known => known.number == number) }

pub fn Record.add(edit self, ending: Result) {
  claim @results == if old @has(ending.number) { old @results } else { old @results + [ending] }

  if not @has(ending.number) { @results.push(ending) }
}

pub fn Record.count(self, opponent: Opponent, outcome: Outcome) -> Int {
  @results.count(known => known.opponent == opponent and known.outcome == outcome)
}

// A number for the match that replaces `left`, whose own result may be yet to come.
pub fn Record.number_after(self, left: Journal) -> Int {
  claim not @has(result) and left.setup.in_match?.number != result

  var number = @results.size + 1
  while @has(number) or left.setup.in_match?.number == number { number += 1 }
  number
}
