// Where the points came from, and what to do once the game is settled.
import fields
import extra/data_table
import ./rules/bloom { Score, drinker, score }
import ./rules/garden { Seed }
import ./rules/journal { Setup, Stage }
import ./session
import ./shower
import ./standing { Totals }
import ./words { in_words, name_of }

pub data Crop { source: Text, marigold: Int, violet: Int }
pub Crop is fields.Fields

fn crop_of(seed: Seed) -> Crop {
  ground = session.current.garden
  points = score(ground, shower.sips_so_far.filter(sip => drinker(ground, sip).seed == seed))
  Crop { source: seed.title, marigold: points.marigold, violet: points.violet }
}

// The call has a row only in a game that was called.
fn all_crops() -> List<Crop> {
  var rows = Seed.all.map(seed => crop_of(seed))
  if session.current.caller is some(caller) {
    Score { marigold, violet } = Score {}.with_bonus(caller)
    rows.push(Crop { source: "The call", marigold, violet })
  }

  rows
}

pub view Harvest() {
  live crops = all_crops()
  live columns = [
    data_table.column("source", "Points from", sortable: false),
    data_table.column("marigold", name_of(:marigold), sortable: false, numeric: true),
    data_table.column("violet", name_of(:violet), sortable: false, numeric: true),
  ]
  live table = data_table.table(@crops, crop => crop.source, @columns)

  // A match's ending is long, so it goes first, where it's seen without scrolling.
  if shower.is_settled and session.stage == :second_game { <Totals/><Ending/> }
  <data_table.Table table={@table} label="Where the points came from" cards={false}/>
  if shower.is_settled and session.stage != :second_game { <Ending/> }
}

view Ending() {
  <Hindsight/>
  <button class="primary big" on.click={go_on()}>{next_up(session.stage)}</button>
}

table next_up(stage: Stage) -> Str {
  :single_game => "Play again in a new desert"
  :first_game  => "Play the second game"
  :second_game => "New match in a new desert"
}

fn go_on() {
  if session.stage == :first_game { return session.start_second_game() }
  Setup { opponent, first, .. } = session.setup.at_the_beginning()
  session.start(opponent, first.rival(), session.stage == :second_game)
}

// If the opponent got away with a gamble, this shows the reply that would have beaten it.
view Hindsight() {
  best = session.opponent_verdict?.strongest else return

  if best.lead < 0 and session.current.total().lead_of(:marigold) <= 0 {
    <p class="hindsight">
      "You could have won{words.stake.the_match} by {-best.lead}, with {in_words(best.first)} and {in_words(best.second)}."
    </p>
  }
}
