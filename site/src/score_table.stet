// A table of points, with a column for each gardener.
import fields
import extra/data_table
import ./rules/bloom { Score }
import ./words { name_of }

pub data ScoreRow { title: Text, marigold: Int, violet: Int }
pub ScoreRow is fields.Fields

pub fn ScoreRow.new(title: Str, points: Score) -> ScoreRow {
  ScoreRow { title, marigold: points.marigold, violet: points.violet }
}

// `heading` goes over the rows' titles. With `has_total`, the last row stands out.
pub view ScoreTable(rows: List<ScoreRow>, heading: Str, label: Str, has_total: Bool = false) {
  live columns = [
    data_table.column("title", heading, sortable: false),
    data_table.column("marigold", name_of(:marigold), sortable: false, numeric: true),
    data_table.column("violet", name_of(:violet), sortable: false, numeric: true),
  ]
  live table = data_table.table(rows, row => row.title, @columns)

  <data_table.Table class.totals={has_total} table={@table} label={label} cards={false}/>
}
