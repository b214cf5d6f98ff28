// The choice between planting on and calling the shower.
import icons { Icon }
import widgets/dialog
import ./rules/game { opening_seeds }
import ./rules/garden { rain_for }
import ./session { name_of }

pub live can_call = session.can_play and session.current.allows(:call)

pub action offer_call() {
  skip if running

  if not @can_call { return }
  asked_in = session.current
  rain = rain_for(asked_in.buried + 2).name
  detail = "You give up this move. {name_of(asked_in.turn.rival())} buries two last seeds, and then a {rain} falls."
  is_sure = await dialog.confirm(
    "Call the one shower?",
    detail: detail,
    accept: "Let it rain",
    decline: "Not yet",
  )
  if is_sure and @can_call and session.current == asked_in { session.play(:call) }
}

pub view CallButton() {
  live seeds_to_wait = opening_seeds - session.current.buried

  <button class="primary call" disabled={not @can_call} on.click={offer_call()}>
    <Icon name={icons.cloud_rain}/>
    if session.current.caller is not none {
      "The shower is called"
    } else if @seeds_to_wait > 0 {
      "Calling opens in {@seeds_to_wait.with_noun("seed", "seeds")}"
    } else {
      "Call the shower"
    }
  </button>
}
