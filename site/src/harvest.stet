// Where the points came from, and what to do once the game is settled.
import ./rules/bloom { Score, drinker, score }
import ./rules/garden { Seed }
import ./rules/journal { Setup, Stage }
import ./score_table { ScoreRow, ScoreTable }
import ./session
import ./shower
import ./standing { Totals }
import ./words { in_words }

fn crop_of(seed: Seed) -> ScoreRow {
  ground = session.current.garden
  points = score(ground, shower.sips_so_far.filter(sip => drinker(ground, sip).seed == seed))
  ScoreRow(seed.title, points)
}

// The call has a row only in a game that was called.
fn all_crops() -> List<ScoreRow> {
  var rows = Seed.all.map(seed => crop_of(seed))
  if session.current.caller is some(caller) {
    rows.push(ScoreRow("The call", Score {}.with_bonus(caller)))
  }

  rows
}

pub view Harvest() {
  live crops = all_crops()

  // A match's ending is long, so it goes first, where it's seen without scrolling.
  if shower.is_settled and session.stage == :second_game { <Totals/><Ending/> }
  <ScoreTable rows={@crops} heading="Points from" label="Where the points came from"/>
  if shower.is_settled and session.stage != :second_game { <Ending/> }
}

view Ending() {
  <Hindsight/>
  <button class="primary big" on.click={go_on()}>{next_up(session.stage)}</button>
}

table next_up(stage: Stage) -> Str {
  :single_game => "Play again in a new desert"
  :first_game  => "Play the second game"
  :second_game => "New match in a new desert"
}

fn go_on() {
  if session.stage == :first_game { return session.start_second_game() }
  Setup { opponent, first, .. } = session.setup.at_the_beginning()
  session.start(opponent, first.rival(), session.stage == :second_game)
}

// If the opponent got away with a gamble, this shows the reply that would have beaten it.
view Hindsight() {
  best = session.opponent_verdict?.strongest else return

  if best.lead < 0 and session.current.total().lead_of(:marigold) <= 0 {
    <p class="hindsight">
      "You could have won{words.stake.the_match} by {-best.lead}, with {in_words(best.first)} and {in_words(best.second)}."
    </p>
  }
}
