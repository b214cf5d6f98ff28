// The canvas that the game is played on.
import browser
import ./paint/brush { start_picture }
import ./paint/layout
import ./paint/scene { Scene, paint_scene }
import ./rules/desert { desert }

// This keeps the picture sharp on a dense screen, without having to measure the canvas.
const pixels_per_unit = 1.8

live picture = Scene { garden: desert(1), rain: :sprinkle }

pub view Board() {
  task repaint {
    restart on @picture

    await next_draw()
    pen = document.element("canvas#board").get_context("2d") else return
    start_picture(pen, pixels_per_unit)
    paint_scene(pen, @picture)
  }

  <canvas
    id="board"
    width={layout.width * pixels_per_unit}
    height={layout.height * pixels_per_unit}
    role="img"
    aria-label="The desert"
  ></canvas>
}
