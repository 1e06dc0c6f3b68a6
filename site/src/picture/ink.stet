// The picture's colors, and short ways to draw the shapes that it's made of.
import browser
import math { tau }

pub const night = "#101a2c"
pub const panel = "#0c1422"
pub const unlit = "#26364f"
pub const iron = "#2c6b66"
pub const light_iron = "#3f8a82"
pub const dark_iron = "#1b4546"
pub const steel = "#aebdc9"
pub const dark_steel = "#5b6d80"
pub const brass = "#e0aa48"
pub const paper = "#faf3e0"
pub const paper_edge = "#e9dcbb"
pub const paper_shade = "#bfae88"
pub const cardboard = "#96693c"
pub const print = "#23262e"
pub const small_print = "#6b6a6c"
pub const smudge = "#858189"
pub const patch = "#ff3d8b"
pub const crease = "#b4501e"
pub const creased_paper = "#e8b88a"
pub const safe = "#3ddc84"
pub const caution = "#ffb020"
pub const danger = "#ff5242"

pub type Pen = CanvasRenderingContext2D
pub data Point { x: F64, y: F64 }

pub fn at(x: F64, y: F64) -> Point { Point { x, y } }

pub fn Point.moved(self, right: F64, down: F64) -> Point { at(@x + right, @y + down) }

// Angles go clockwise from straight up, and are in turns.
pub fn Point.toward(self, turns: F64, distance: F64) -> Point {
  @moved((turns * tau).sin() * distance, -(turns * tau).cos() * distance)
}

pub fn mix(from: F64, to: F64, share: F64) -> F64 { from + (to - from) * share }

// Goes from 0 to 1, starting and stopping gently, as `value` goes from `from` to `to`.
pub fn ease(value: F64, from: F64, to: F64) -> F64 {
  share = ((value - from) / (to - from)).clamp(0.0, 1.0)
  share * share * (3.0 - 2.0 * share)
}

// A number from 0 to 1 that looks random, and is the same in every frame.
pub fn scatter(item: Int, aspect: Int) -> F64 {
  ((F64(item) * 12.9898 + F64(aspect) * 78.233).sin() * 43758.5453).floor_mod(1.0)
}

pub fn disc(pen: Pen, center: Point, radius: F64, color: Str) {
  pen.fill_style = color
  pen.begin_path()
  pen.arc(center.x, center.y, radius, 0, tau)
  pen.fill()
}

pub fn arc(pen: Pen, center: Point, radius: F64, from: F64, to: F64, width: F64, color: Str) {
  pen.begin_path()
  pen.arc(center.x, center.y, radius, (from - 0.25) * tau, (to - 0.25) * tau)
  stroke(pen, width, color)
}

pub fn ring(pen: Pen, center: Point, radius: F64, width: F64, color: Str) {
  arc(pen, center, radius, 0.0, 1.0, width, color)
}

pub fn box(pen: Pen, corner: Point, width: F64, height: F64, color: Str, rounding: F64 = 0.0) {
  pen.fill_style = color
  pen.begin_path()
  pen.round_rect(corner.x, corner.y, width, height, [rounding])
  pen.fill()
}

pub fn line(pen: Pen, points: [Point], width: F64, color: Str) {
  follow(pen, points)
  stroke(pen, width, color)
}

pub fn polygon(pen: Pen, points: [Point], color: Str) {
  follow(pen, points)
  pen.fill_style = color
  pen.fill()
}

fn follow(pen: Pen, points: [Point]) {
  pen.begin_path()
  for point in points { pen.line_to(point.x, point.y) }
}

fn stroke(pen: Pen, width: F64, color: Str) {
  pen.line_width = width
  pen.stroke_style = color
  pen.stroke()
}

pub fn label(
  pen: Pen,
  text: Str,
  place: Point,
  size: Int,
  color: Str,
  align: CanvasTextAlign = :center,
) {
  pen.font = "bold {size}px 'Helvetica Neue', Arial, sans-serif"
  pen.text_align = align
  pen.text_baseline = :middle
  pen.fill_style = color
  Lettering.write(pen, text, place)
}

// Labels reach the canvas through this port, so that a test can read what they say.
pub port Lettering {
  write(pen: Pen, text: Str, place: Point)
}

pub data CanvasLettering {}

pub CanvasLettering is Lettering {
  fn write(self, pen: Pen, text: Str, place: Point) { pen.fill_text(text, place.x, place.y) }
}
