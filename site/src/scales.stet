// The choice between planting on and calling the shower.
import icons { Icon }
import worker
import widgets/dialog
import ./forecast
import ./rules/bloom { call_bonus }
import ./rules/game { opening_seeds }
import ./rules/outlook { Weighing, weigh }
import ./rules/replies { Verdict }
import ./session
import ./words { name_of }

pub live can_call = session.can_play and session.current.allows(:call)

pub action offer_call() {
  skip if running

  if not @can_call { return }
  asked_in = session.current
  rain = asked_in.soonest_rain().name
  detail = "You give up this move, and score {call_bonus} points. {name_of(asked_in.turn.rival())} buries two last seeds, and then a {rain} falls."
  is_sure = await dialog.confirm(
    "Call the one shower?",
    detail: detail,
    accept: "Let it rain",
    decline: "Not yet",
  )
  if is_sure and @can_call and session.current == asked_in { session.play(:call) }
}

pub view Scales() {
  var weighing: Weighing? = none

  task weigh_this_turn {
    restart on session.current, @can_call, forecast.is_on

    @weighing = none
    if not (@can_call and forecast.is_on) { return }
    position = session.current
    @weighing = await worker.run(() => weigh(position)) else weigh(position)
  }

  <section class="scales" aria-label="Plant or call">
    if forecast.is_on {
      <h3>"Plant or call?"</h3>
      <Balance degrees={@weighing.map(tilt) else 0.0}/>
      if @weighing is some(found) {
        <Pans weighing={found}/>
      } else {
        <p class="waiting">{why_empty()}</p>
      }
    }
    <CallButton/>
    <small class="bonus">"Whoever calls scores {call_bonus} points."</small>
  </section>
}

fn why_empty() -> Text {
  if session.current.caller is not none {
    return "There’s nothing left to weigh. The rain is coming."
  }

  if @can_call { return "Testing every pair of replies…" }
  "Calling costs your move, and gives your rival two last seeds. Whenever you may call, the scales weigh it up."
}

view Pans(weighing: Weighing) {
  Weighing { plant, call } = weighing

  <p class="pan">
    <b>"Plant on: {outcome(plant.lead)}"</b>"A guess, if you both plant well and nobody calls."
  </p>
  <p class="pan">
    if call.upsets == 0 {
      <b>"Call: {words.stake.sure_win}"</b>
      "By {call.strongest.lead} at worst, whatever two seeds follow."
    } else {
      <b>"Call: {outcome(call.strongest.lead)}"</b>"At worst. {risk_of(call)}"
    }
  </p>
}

fn risk_of(call: Verdict) -> Text {
  odds = "{call.upsets.with_commas()} of {call.tested.with_commas()} replies would win or tie{words.stake.the_match}"
  if session.setup.opponent is some(rival) and rival.finds_best_reply() {
    return "{odds}, and the {rival.title} will find the best one."
  }

  "{odds}."
}

fn outcome(lead: Int) -> Text {
  if lead == 0 { return words.stake.tie }
  "{if lead > 0 { "win" } else { "lose" }}{words.stake.the_match} by {lead.abs()}"
}

const steepest_tilt = 8.0

// The beam dips toward the better choice. A sure win outweighs any guess.
fn tilt(weighing: Weighing) -> F64 {
  if weighing.call.upsets == 0 { return steepest_tilt }
  (F64(weighing.call.strongest.lead - weighing.plant.lead) / 2.0).clamp(
    -steepest_tilt,
    steepest_tilt,
  )
}

view Balance(degrees: F64) {
  <svg class="balance" viewBox="-192 -18 384 70" aria-hidden="true">
    <path d="M0 0V48M-20 49H20"/>
    <g class="beam" style.rotate="{degrees}deg">
      <path d="M-96 0H96"/>
      for side in [-96, 96] {
        <g style.translate="{side}px" style.rotate="{-degrees}deg">
          <path class="cords" d="M-22 28L0 0L22 28"/>
          <path class="dish" d="M-24 28H24Q0 42 -24 28"/>
          if side < 0 {
            <path class="sprout" d="M0 27Q-12 26 -10 16Q0 16 0 24Q0 12 10 13Q12 24 0 27"/>
          } else {
            <path class="raindrop" d="M0 9L5.5 18A6.2 6.2 0 1 1 -5.5 18Z"/>
          }
        </g>
      }
    </g>
    <circle class="dish" r="3"/>
  </svg>
}

view CallButton() {
  live seeds_to_wait = opening_seeds - session.current.buried

  <button class="primary big" disabled={not @can_call} on.click={offer_call()}>
    <Icon name={icons.cloud_rain}/>
    if session.current.caller is not none {
      "The shower is called"
    } else if @seeds_to_wait > 0 {
      "Calling opens in {@seeds_to_wait.with_noun("seed", "seeds")}"
    } else {
      "Call the shower"
    }
  </button>
}
