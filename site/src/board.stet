// The canvas that the game is played on.
import browser
import ./forecast
import ./gestures
import ./hand
import ./paint/brush { start_picture }
import ./paint/layout { Point, name_size_on, plot_under }
import ./paint/scene { Scene, paint_scene }
import ./paint/week { paint_week }
import ./rules/plots { Plot }
import ./session
import ./shower

// The canvas has just as many pixels as it covers, since more would only slow the bloom.
var pixels_per_unit = 1.0
var name_size = name_size_on(layout.width)

fn follow_size(canvas: HTMLCanvasElement) {
  ResizeObserver(_ => {
    across = canvas.get_bounding_client_rect().width
    @pixels_per_unit = across * window.device_pixel_ratio / layout.width
    @name_size = name_size_on(across)
  }).observe(canvas)
}

live picture = Scene {
  garden: forecast.preview,
  buried: session.current.buried,
  is_rain_near: session.current.seeds_to_go() <= 2,
  rain: forecast.rain,
  forecast: forecast.sips,
  just_planted: if session.moves.last() is some(:plant(planting)) { planting.plot } else { none },
  cursor: hand.cursor,
  change: forecast.change,
}

fn plot_at_pointer(event: PointerEvent) -> Plot? {
  scale = layout.width / event.width
  plot_under(Point { x: event.x * scale, y: event.y * scale })
}

// A click buries only where the press began, so sliding off a plot calls it off.
var pressed_plot: Plot? = none

// A finger can't hover, so its first tap on a plot only shows what the seed would do there.
fn begin_click(event: PointerEvent) {
  gestures.judge_board_press(event)
  plot = plot_at_pointer(event)
  @pressed_plot = if event.touch and hand.cursor != plot { none } else { plot }
}

fn end_click(event: PointerEvent) {
  if gestures.is_board_press_echo { return }
  hand.hold_over(plot_at_pointer(event), is_by_touch: event.touch)
  if event.button == 0 and hand.cursor == @pressed_plot { hand.bury() }
  @pressed_plot = none
}

fn steer_by_key(event: KeyEvent) {
  match event.key {
    "ArrowLeft" => hand.move_cursor(:left)
    "ArrowRight" => hand.move_cursor(:right)
    "ArrowUp" => hand.move_cursor(:up)
    "ArrowDown" => hand.move_cursor(:down)
    "Enter" | " " => if not gestures.is_held(event) { hand.bury() }
    "Escape" => if not gestures.is_held(event) { hand.hold_over(none) }
    else => return
  }

  event.prevent_default()
}

pub view Board() {
  task repaint {
    restart on @picture, @pixels_per_unit, @name_size, shower.is_on, shower.time

    await next_draw()
    pen = document.element("canvas#board").get_context("2d") else return
    start_picture(pen, @pixels_per_unit)
    if shower.is_on {
      paint_week(pen, session.current.garden, shower.sips, shower.time, @name_size)
    } else {
      paint_scene(pen, @picture, @name_size)
    }
  }

  // On a small screen the Call button is far below the board, and the rain is shown only once.
  task look_up_at_the_rain {
    run while shower.is_on and not shower.is_settled

    Window.scroll_into_view("board")
  }

  <canvas
    id="board"
    width={(layout.width * @pixels_per_unit).round()}
    height={(layout.height * @pixels_per_unit).round()}
    class.can-bury={hand.trial is not none}
    role="application"
    tabindex="0"
    aria-label="The desert. The arrow keys choose a plot, and Enter buries a seed."
    on.mount={follow_size(element)}
    on.pointermove={if not event.touch { hand.hold_over(plot_at_pointer(event)) }}
    on.pointerleave={if not event.touch { hand.hold_over(none) }}
    on.pointerdown={begin_click(event)}
    on.pointerup={end_click(event)}
    on.pointercancel={@pressed_plot = none}
    on.keydown={steer_by_key(event)}
  ></canvas>
}
