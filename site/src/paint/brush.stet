// Colors, easing and the simple shapes that the pictures are made of.
import browser
import math { tau }
import ./layout { Point }

pub type Pen = CanvasRenderingContext2D

pub data Color { red: F64, green: F64, blue: F64 }

pub fn rgb(hex: Int) -> Color {
  Color { red: F64(hex >> 16), green: F64((hex >> 8) & 255), blue: F64(hex & 255) }
}

pub fn Color.toward(self, other: Color, share: F64) -> Color {
  Color {
    red: between(@red, other.red, share),
    green: between(@green, other.green, share),
    blue: between(@blue, other.blue, share),
  }
}

pub fn Color.css(self, alpha: F64 = 1.0) -> Text {
  "rgb({@red.round()} {@green.round()} {@blue.round()} / {alpha})"
}

pub fn blend(from: Int, to: Int, share: F64) -> Text { rgb(from).toward(rgb(to), share).css() }

pub fn between(from: F64, to: F64, share: F64) -> F64 { from + (to - from) * share }

// Goes smoothly from 0 to 1 as `time` goes from `start` to `end`.
pub fn ramp(time: F64, start: F64, end: F64) -> F64 {
  share = ((time - start) / (end - start)).clamp(0.0, 1.0)
  share * share * (3.0 - 2.0 * share)
}

// Looks random, from 0 up to 1, but is the same in every frame for the same key.
pub fn scatter(key: Int, salt: Int) -> F64 {
  wave = (F64(key) * 127.1 + F64(salt) * 311.7).sin() * 43758.5453
  wave - wave.floor()
}

pub fn oval(pen: Pen, at: Point, across: F64, down: F64, color: Str) {
  pen.fill_style = color
  pen.begin_path()
  pen.ellipse(at.x, at.y, across, down, 0, 0, tau)
  pen.fill()
}

pub fn disc(pen: Pen, at: Point, radius: F64, color: Str) { oval(pen, at, radius, radius, color) }

pub fn trace_path(pen: Pen, points: [Point]) {
  pen.begin_path()
  for point in points { pen.line_to(point.x, point.y) }
}

pub fn polygon(pen: Pen, points: [Point], color: Str) {
  trace_path(pen, points)
  pen.close_path()
  pen.fill_style = color
  pen.fill()
}

// Draws a line along whatever shape was made last.
pub fn outline(pen: Pen, thickness: F64, color: Str) {
  pen.line_width = thickness
  pen.stroke_style = color
  pen.stroke()
}

pub fn curve(pen: Pen, from: Point, bend: Point, to: Point, thickness: F64, color: Str) {
  pen.begin_path()
  pen.move_to(from.x, from.y)
  pen.quadratic_curve_to(bend.x, bend.y, to.x, to.y)
  outline(pen, thickness, color)
}

// Wipes the canvas, and gives it this many pixels for each of the picture's units.
pub fn start_picture(pen: Pen, scale: F64) {
  pen.reset()
  pen.scale(scale, scale)
  pen.line_cap = :round
  pen.line_join = :round
}
