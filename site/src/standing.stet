// How a match stands: which game this is, the lead that's carried, and the totals and the record at
// its end.
import fields
import extra/data_table
import ./record_book { RecordAgainst }
import ./rules/bloom { Score }
import ./session
import ./shower
import ./words { ahead, leader, name_of }

pub view Standing() {
  match session.stage {
    :single_game => {}
    :first_game => <p class="standing"><b>"Match: game 1 of 2."</b></p>
    :second_game => <p class="standing"><b>"Match: game 2 of 2."</b>" {carried_lead()}"</p>
  }
}

fn carried_lead() -> Text {
  lead = session.current.carried_by(:marigold)
  if lead == 0 { return "Game 1 was a tie, so nobody carries a lead." }
  if shower.is_settled {
    return "{name_of(leader(lead))} led by {lead.abs()} after game 1."
  }

  "{ahead(lead, "lead")} by {lead.abs()} from game 1."
}

pub data Line { title: Text, marigold: Int, violet: Int }
pub Line is fields.Fields

fn line(title: Str, points: Score) -> Line {
  Line { title, marigold: points.marigold, violet: points.violet }
}

pub view Totals() {
  live lines: List<Line> = [
    line("Game 1", session.current.carried),
    line("Game 2", session.current.score()),
    line("Total", session.current.total()),
  ]
  live columns = [
    data_table.column("title", "The match", sortable: false),
    data_table.column("marigold", name_of(:marigold), sortable: false, numeric: true),
    data_table.column("violet", name_of(:violet), sortable: false, numeric: true),
  ]
  live table = data_table.table(@lines, row => row.title, @columns)

  <data_table.Table class="totals" table={@table} label="The match’s scores" cards={false}/>
  if session.setup.opponent is some(rival) { <RecordAgainst rival={rival}/> }
}
