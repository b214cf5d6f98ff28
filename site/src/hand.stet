// The seed that the player is holding, and the plot that it's held over.
import widgets/toasts
import ./rules/garden { Planting, Seed }
import ./rules/plots { Direction, Plot, plot_count, step }
import ./session

var picked = Seed.poppy
pub var cursor: Plot? = none
var is_by_touch = false

task start_afresh_in_new_game {
  restart on session.setup

  @picked = :poppy
  @cursor = none
}

// Once the kind that was picked runs out, the hand holds the first kind that's left.
pub live seed = if left(@picked) > 0 {
  @picked
} else {
  Seed.all.first_where(kind => left(kind) > 0) else @picked
}

// What a click would bury, if it would bury anything.
pub live trial = allowed_planting()

// A mouse or an arrow key holds the seed even over a rock or another seed, so that the forecast
// doesn't flicker as it passes them. A finger has gone after its tap, and leaves only a trial.
pub live is_over_board = if @is_by_touch {
  @trial is not none
} else {
  session.can_play and @cursor is not none
}

fn allowed_planting() -> Planting? {
  planting = Planting { seed: @seed, plot: try @cursor }
  if session.can_play and session.current.allows(:plant(planting)) { planting } else { none }
}

pub fn left(kind: Seed) -> Int { session.current.garden.left_in_pouch(session.player, kind) }

pub fn pick(kind: Seed) {
  if left(kind) > 0 { @picked = kind }
}

pub fn hold_over(plot: Plot?, is_by_touch: Bool = false) {
  @cursor = plot
  @is_by_touch = is_by_touch
}

// The first press of an arrow key starts from the middle of the board.
pub fn move_cursor(direction: Direction) {
  hold_over(@cursor.map(plot => step(plot, direction)) else (plot_count / 2))
}

pub fn bury() {
  if not session.can_play { return }
  plot = @cursor else return
  planting = Planting { seed: @seed, plot }
  match session.current.refusal(:plant(planting)) {
    none => session.play(:plant(planting))
    some(:rock) => toasts.show("Nothing grows on a rock.", duration: 2s)
    some(:taken) => toasts.show("That plot already has a seed.", duration: 2s)
    else => {}
  }
}
