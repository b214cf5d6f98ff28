// The line under the board, which says in words what the picture shows.
import ./forecast
import ./hand
import ./rules/garden { Gardener }
import ./rules/plots { Plot, plot_name }
import ./rules/soil { drunk_from }
import ./session
import ./shower
import ./words { name_of, signed }

pub view Caption() {
  <p class="caption" aria-live="polite">
    match (hand.cursor, shower.is_on) {
      (some(plot), false) => "{describe(plot)}"
      (some(plot), true) => "{describe_in_bloom(plot)}"
      (none, false) => <Legend/>
      (
        none,
        true,
      ) => "Every drop that’s drunk becomes a flower. Point at a plot to see how it fared."
    }
    if hand.trial is not none { <b class="touch-only">" Tap it again to bury."</b> }
  </p>
}

view Legend() {
  "Drops show what each plot would hold after a {forecast.rain.name}."
  if forecast.is_on {
    " Their color shows who would drink them: "
    <b class="marigold">{name_of(:marigold)}</b>", "
    <b class="violet">{name_of(:violet)}</b>" or "
    <b class="water">"nobody"</b>"."
  }
}

fn describe(plot: Plot) -> Text {
  bed = session.current.garden.beds[plot]
  drops = bed.soil.holds(forecast.rain).with_noun("drop", "drops")
  ground = "{plot_name(plot)} is {bed.soil.name}, and holds {drops} after a {forecast.rain.name}."
  if bed.plant is some(plant) {
    return "{ground} {name_of(plant.owner)} buried this {plant.seed.title.lower_ascii()}."
  }

  change = forecast.change else return ground
  gains = Gardener.all.map(gardener => "{name_of(gardener)} {signed(change.of(gardener))}")
  "{ground} {hand.seed.title} here: {gains.join(", ")}."
}

fn describe_in_bloom(plot: Plot) -> Text {
  bed = session.current.garden.beds[plot]
  held = bed.soil.holds(shower.rain).with_noun("drop", "drops")
  ground = "{plot_name(plot)} has given {drunk_from(shower.sips_so_far, plot)} of its {held}."
  plant = bed.plant else return ground
  points = shower.sips_so_far.count(sip => sip.plant == plot) * plant.seed.worth
  "{ground} {name_of(plant.owner)} buried this {plant.seed.title.lower_ascii()}, which has scored {points}."
}
