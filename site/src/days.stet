// Tells the bloom a day at a time, with the score so far.
import icons { Icon }
import ./rules/bloom { day_count, drinker, ironwood_wakes, last_poppy_day, score }
import ./rules/garden { Gardener, Seed }
import ./session
import ./shower
import ./words { ahead, name_of }

pub view Days() {
  live points = score(session.current.garden, shower.sips_so_far).with_bonus(session.current.caller)

  <div role="status">
    <h2 class="headline">{headline()}</h2>
    <p class="news">{news()}</p>
  </div>
  <dl class="scoreboard">
    for gardener in Gardener.all {
      <div class={gardener.name}><dt>{name_of(gardener)}</dt><dd>"{@points.of(gardener)}"</dd></div>
    }
  </dl>
  <div class="playback">
    <button
      class="icon"
      aria-label={if shower.is_playing { "Pause" } else { "Play the days" }}
      on.click={shower.play_or_pause()}
    >
      <Icon name={if shower.is_playing { icons.pause } else { icons.play }}/>
    </button>
    <input
      type="range"
      aria-label="Day"
      min="0"
      max={day_count}
      value={shower.day}
      on.input={shower.show_day(value)}
    />
    <span>"Day {shower.day} of {day_count}"</span>
  </div>
}

fn headline() -> Text {
  if shower.time <= 0.0 { return "The one shower" }
  if shower.time < F64(day_count) { return "Day {shower.day}" }
  lead = session.current.total().lead_of(:marigold)
  if lead == 0 { return words.stake.tied_headline }
  "{ahead(lead, "win")}{words.stake.the_match} by {lead.abs()}"
}

fn news() -> Text {
  if shower.day == 0 {
    return "A {shower.rain.name} leaves {drops_fallen()} drops in the soil."
  }

  if shower.time == F64(day_count) {
    return "The plants drank {shower.sips.size} of the {drops_fallen()} drops that fell."
  }

  if shower.day == ironwood_wakes { return news_of_waking() }
  if not shower.sips.any(sip => sip.day == shower.day) { return "Nothing stirs." }
  if shower.day == 1 {
    return "The shallow poppies sprout, and drink {drops_today(:poppy)}."
  }

  if shower.day <= last_poppy_day {
    return "The poppies take {drops_today(:poppy)} from their own plots and their neighbors’."
  }

  "Deep roots spread to {drops_today(:ironwood)}, and lilies drink {drops_today(:lily)} in the shade."
}

fn news_of_waking() -> Text {
  buried = session.current.garden.beds.count(bed => bed.plant?.seed == :ironwood)
  if buried == 0 {
    return "Nobody buried an ironwood, so there will be no shade."
  }

  awake = shower.sips.count(sip => sip.day == ironwood_wakes)
  "Deep down, {awake} of {buried.with_noun("ironwood", "ironwoods")} found a drop and woke."
}

fn drops_fallen() -> Int {
  session.current.garden.beds.sum(bed => bed.soil.holds(shower.rain))
}

fn drops_today(seed: Seed) -> Text {
  count = shower.sips.count(
    sip => sip.day == shower.day and drinker(session.current.garden, sip).seed == seed
  )
  if count == 0 { "no drops" } else { count.with_noun("drop", "drops") }
}
