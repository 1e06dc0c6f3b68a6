// The old roll's send-off: its stub drops away, and a stamp says how the join went.
import browser
import ./ink { Pen, at, ease }
import ./layout { Reel }
import ../rules/join { Join }
import ../run { Run }
import ../words

const night_stamp_seconds = 2.0

pub fn falling_stub(run: Run) -> Reel? {
  join = try run.shift.latest_join()
  ticks = (try run.ticks_since_join) + 200.0 * run.seconds_since_end
  if ticks > 150.0 { return none }
  paper = run.shift.paper
  Reel {
    roll: paper.rolls[paper.current - 1],
    left: join.stub,
    spindle: layout.running_spindle.moved(-0.4 * ticks, 0.02 * ticks * ticks),
    turns: ticks / 100.0,
  }
}

pub fn draw(pen: Pen, run: Run) {
  if run.shift.is_night() { draw_night_stamp(pen, run) } else { draw_stamp(pen, run) }
}

// The stamp waits until the dancer's worst swings are over.
fn draw_stamp(pen: Pen, run: Run) {
  join = run.shift.latest_join() else return
  ticks = run.ticks_since_join else return
  if run.shift.is_over() or not (110.0 < ticks < 520.0) { return }

  size = 1.6 - 0.6 * ease(ticks, 110.0, 135.0)
  pen.save()
  pen.global_alpha = ease(ticks, 110.0, 130.0) - ease(ticks, 470.0, 520.0)
  pen.translate(160, 150)
  pen.rotate(-0.07)
  pen.scale(size, size)
  draw_verdict(pen, join, 84.0)
  pen.restore()
}

// A night's stamp waits until the join has held, since only then has it earned anything. It's as
// large as the space between the strip, the dial and the rolls, so that it can be read on a phone.
fn draw_night_stamp(pen: Pen, run: Run) {
  join = run.shift.joins.last() else return
  if run.seconds_since_held >= night_stamp_seconds { return }

  size = 0.95 + 0.2 * ease(run.seconds_since_held, 0.0, 0.12)
  pen.save()
  pen.translate(156, 134)
  pen.rotate(-0.02)
  pen.scale(size, size)
  draw_verdict(pen, join, if join.is_daring() { 106.0 } else { 84.0 })
  if join.is_daring() { ink.label(pen, "+1 m", at(0.0, 45.0), 26, ink.brass) }
  pen.restore()
}

fn draw_verdict(pen: Pen, join: Join, height: F64) {
  color = if join.is_clean() { ink.safe } else { ink.caution }
  ink.box(pen, at(-124.0, -42.0), 248.0, height, color, rounding: 10.0)
  ink.box(pen, at(-120.0, -38.0), 240.0, height - 8.0, ink.panel, rounding: 7.0)
  ink.label(pen, words.verdict(join).upper_ascii(), at(0.0, -11.0), 28, color)
  ink.label(pen, "{words.meters(join.stub)} left on the core", at(0.0, 20.0), 17, ink.paper)
}
