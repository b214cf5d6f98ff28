// What would bloom in each rain that could still fall, counting the seed that's in the hand.
import storage
import ./hand
import ./rules/bloom { Score, bloom_after, score_after }
import ./rules/game { bursting_seeds }
import ./rules/garden { Rain }
import ./rules/soil { Sip }
import ./session

live setting = storage.slot("forecasts", true)
pub live is_on = @setting.value

var picked: Rain? = none

// A seed that's held over the board swells the cloud too.
live soonest = session.current.soonest_rain(more_seeds: if hand.is_over_board { 1 } else { 0 })

// The board shows the drops of this rain.
pub live rain = if @picked is some(chosen) and can_fall(chosen) { chosen } else { @soonest }

pub live preview = if hand.trial is some(planting) {
  session.current.garden.after(session.player, planting)
} else {
  session.current.garden
}

pub live sips: List<Sip> = if @is_on { bloom_after(@rain, @preview) } else { [] }

// How the seed in the hand would change each gardener's score.
pub live change: Score? = if @is_on and hand.trial is not none {
  (before, after) = (score_after(@rain, session.current.garden), score_after(@rain, @preview))
  Score { marigold: after.marigold - before.marigold, violet: after.violet - before.violet }
} else {
  none
}

task forget_pick_in_new_game {
  restart on session.setup

  @picked = none
}

fn can_fall(kind: Rain) -> Bool {
  kind == @soonest or (kind.drops > @soonest.drops and session.current.caller is none)
}

pub view Forecast() {
  <section class="forecast" aria-label="Forecast">
    <h3>
      "The cloud"
      <progress
        aria-label="How full the cloud is"
        max={bursting_seeds}
        value={session.current.buried}
      ></progress>
      <small>"bursts in {session.current.seeds_to_go().with_noun("seed", "seeds")}"</small>
    </h3>
    for kind in Rain.all {
      <button
        class="plain tile"
        aria-pressed={kind == @rain}
        disabled={not can_fall(kind)}
        on.click={@picked = kind}
      >
        <b>{kind.title}</b>
        if @is_on and can_fall(kind) {
          <Points score={score_after(kind, @preview).with_bonus(session.current.caller)}/>
        }
        <small>{when_it_falls(kind)}</small>
      </button>
    }
  </section>
}

fn when_it_falls(kind: Rain) -> Text {
  if not can_fall(kind) {
    return if kind == session.current.soonest_rain() { "only if called now" } else { "won’t fall" }
  }

  if session.current.caller is not none { return "on its way" }
  if kind == :downpour {
    return if kind == @soonest { "called or not" } else { "if nobody calls" }
  }

  if kind == @soonest { "if called soon" } else { "if called later" }
}

view Points(score: Score) {
  <span class="points">
    <span class="marigold">"{score.marigold}"</span>" : "
    <span class="violet">"{score.violet}"</span>
  </span>
}

pub view ForecastSwitch() {
  <label>
    <input type="checkbox" role="switch" checked={@is_on} on.change={@setting.set(checked)}/>
    "Forecasts"
  </label>
}
