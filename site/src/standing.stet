// How a match stands: which game this is, the lead that's carried, and the totals and the record at
// its end.
import ./record_book { RecordAgainst }
import ./score_table { ScoreRow, ScoreTable }
import ./session
import ./shower
import ./words { ahead, leader, name_of }

pub view Standing() {
  match session.stage {
    :single_game => {}
    :first_game => <p class="standing"><b>"Match: game 1 of 2."</b></p>
    :second_game => <p class="standing"><b>"Match: game 2 of 2."</b>" {carried_lead()}"</p>
  }
}

fn carried_lead() -> Text {
  lead = session.current.carried_by(:marigold)
  if lead == 0 { return "Game 1 was a tie, so nobody carries a lead." }
  if shower.is_settled {
    return "{name_of(leader(lead))} led by {lead.abs()} after game 1."
  }

  "{ahead(lead, "lead")} by {lead.abs()} from game 1."
}

pub view Totals() {
  live rows: List<ScoreRow> = [
    ScoreRow("Game 1", session.current.carried),
    ScoreRow("Game 2", session.current.score()),
    ScoreRow("Total", session.current.total()),
  ]

  <ScoreTable rows={@rows} heading="The match" label="The match’s scores" has_total={true}/>
  if session.setup.opponent is some(rival) { <RecordAgainst rival={rival}/> }
}
