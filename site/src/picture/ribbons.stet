// What becomes of the room when the web breaks. Each ribbon's shape depends only on its number and
// on the time, so there's nothing to keep between frames.
import browser
import math { pi, tau }
import ./ink { Pen, Point, at, ease, mix, scatter }
import ./room

const colors = [ink.paper, ink.paper_edge, ink.paper, "#d6d2c8", ink.paper, ink.paper_shade]

// The paper bursts from the reel stand, the dancer and the cylinders.
const sources = [at(368.0, 310.0), at(570.0, 300.0), at(860.0, 264.0)]

pub fn draw(pen: Pen, seconds: F64) {
  pen.line_join = :round
  for number in 0..26 { draw_hanging(pen, number, seconds) }
  for number in 100..150 { draw_thrown(pen, number, seconds) }
  for number in 200..270 { draw_fallen(pen, number, seconds) }
}

fn draw_thrown(pen: Pen, number: Int, seconds: F64) {
  head = (seconds - 1.3 * scatter(number, 1) * scatter(number, 2)) / 0.9
  (from, to) = (max(head - 0.45, 0.0), min(head, 1.0))
  source = sources[number % sources.size]
  landing = at(room.width * scatter(number, 3), room.floor)
  rise = 180.0 + 330.0 * scatter(number, 4)
  draw_ribbon(pen, number, from, to, along => {
    x = mix(source.x, landing.x, along)
    y = mix(source.y, landing.y, along * along) - rise * (along * pi).sin()
    at(x, y).toward(along * 7.0 + scatter(number, 5), 46.0 * along)
  })
}

fn draw_hanging(pen: Pen, number: Int, seconds: F64) {
  x = room.width * (F64(number) + scatter(number, 1)) / 26.0
  length = 110.0 + 330.0 * scatter(number, 2)
  start = 0.3 + scatter(number, 3)
  sway = (seconds * 1.4 + tau * scatter(number, 4)).sin() * 14.0
  draw_ribbon(pen, number, 0.0, ease(seconds, start, start + 1.0), along => {
    coil = at(x + sway * along * along, along * length - 14.0)
    coil.toward(along * length / 62.0 + scatter(number, 5), 6.0 + 12.0 * along)
  })
}

// The first of these to be drawn lie highest and land last.
fn draw_fallen(pen: Pen, number: Int, seconds: F64) {
  level = F64(270 - number) / 70.0
  x = room.width * (F64(number) * 0.618).floor_mod(1.0) - 100.0
  y = room.floor - level * (105.0 + 40.0 * (x / 130.0).sin())
  start = 0.4 + 1.3 * level
  draw_ribbon(pen, number, 0.0, ease(seconds, start, start + 0.6), along => {
    curl = 16.0 + 16.0 * scatter(number, 1) + 9.0 * (along * 11.0 + F64(number)).sin()
    at(x + 220.0 * along, y + 50.0 * (scatter(number, 2) - 0.5) * along).toward(along * 3.5, curl)
  })
}

// A curve that's swept with a flat nib looks like a twisting strip of paper.
fn draw_ribbon(pen: Pen, number: Int, from: F64, to: F64, curve: fn(F64) -> Point) {
  if from >= to { return }
  edge = List.filled_by(73, step => curve(mix(from, to, F64(step) / 72.0)))
  color = if number % 17 == 0 { ink.patch } else { colors[number % colors.size] }
  ink.polygon(pen, edge + edge.reversed().map(point => point.moved(9.0, -6.0)), color)
  ink.line(pen, edge, 1.5, "#8f8468")
}
