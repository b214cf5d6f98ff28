// Your record against the opponents: how it's saved, and how it's shown. What counts as a result is
// in rules/record.stet.
import storage
import widgets/toasts
import ./rules/opponent { Opponent }
import ./rules/record { Outcome, Record, Result }

const notice = "Your record couldn’t be read, so it starts again."

live saved = storage.slot("record", Record())
live current = noting_loss(@saved.value, @saved.is_unreadable)

// The slot gives an empty record for one that it can't read, and forgets that at its next save. So
// the new record has to remember it.
fn noting_loss(take found: Record, is_unreadable: Bool) -> Record {
  if is_unreadable { found.replacing_unreadable() } else { found }
}

// Returns the record with any results that this tab hadn't heard of. If it turns out to be
// unreadable, that's said at once, since it might not be shown again before its second match.
pub fn read_again() -> Record {
  was_told = @current.has_just_started_again()
  @saved.read_again()
  if @current.has_just_started_again() and not was_told { toasts.show(notice) }
  @current
}

pub fn add(ending: Result?) {
  found = ending else return
  @saved.read_again()
  is_unreadable = @saved.is_unreadable
  @saved.change(newest => {
    newest = noting_loss(newest, is_unreadable)
    newest.add(found)
  })
}

pub fn counts_against(rival: Opponent) -> Text {
  Outcome.all.map(outcome => "{@current.count(rival, outcome)} {outcome.name}").join(", ")
}

pub view RecordAgainst(rival: Opponent) {
  <p class="record">"Your matches against the {rival.title}: {counts_against(rival)}."</p>
  <RecordNotice/>
}

// This goes wherever the record is shown.
pub view RecordNotice() {
  if @current.has_just_started_again() { <p class="muted">{notice}</p> }
}
