// The old roll's send-off: its stub drops away, and a stamp says how the join went.
import browser
import ./ink { Pen, Point, at, ease }
import ./layout { Reel }
import ../rules/join { Join }
import ../run { Run }
import ../words

const night_stamp_seconds = 2.0

data Stamp {
  join: Join,
  center: Point,
  tilt: F64,
  size: F64,
  opacity: F64 = 1.0,
  has_earned_meter: Bool = false,
}

pub fn falling_stub(run: Run) -> Reel? {
  join = try run.shift.latest_join()
  ticks = (try run.ticks_since_join) + 200.0 * run.seconds_since_end
  if ticks > 150.0 { return none }
  paper = run.shift.paper
  Reel {
    roll: paper.rolls[paper.current - 1],
    left: join.stub,
    spindle: layout.running_spindle.moved(-0.4 * ticks, 0.02 * ticks * ticks),
    turns: ticks / 100.0,
  }
}

pub fn draw(pen: Pen, run: Run) {
  stamp = (if run.shift.is_night() { night_stamp(run) } else { weekday_stamp(run) }) else return
  pen.save()
  pen.global_alpha = stamp.opacity
  pen.translate(stamp.center.x, stamp.center.y)
  pen.rotate(stamp.tilt)
  pen.scale(stamp.size, stamp.size)
  draw_face(pen, stamp)
  pen.restore()
}

// A weekday's stamp waits until the dancer's worst swings are over.
fn weekday_stamp(run: Run) -> Stamp? {
  ticks = try run.ticks_since_join
  if run.shift.is_over() or not (110.0 < ticks < 520.0) { return none }
  Stamp {
    join: try run.shift.latest_join(),
    center: at(160.0, 150.0),
    tilt: -0.07,
    size: 1.6 - 0.6 * ease(ticks, 110.0, 135.0),
    opacity: ease(ticks, 110.0, 130.0) - ease(ticks, 470.0, 520.0),
  }
}

// A night's stamp waits until the join has held, since only then has it earned anything. It's as
// large as the space between the strip, the dial and the rolls, so that it can be read on a phone.
fn night_stamp(run: Run) -> Stamp? {
  join = try run.shift.joins.last()
  if run.seconds_since_held >= night_stamp_seconds { return none }
  Stamp {
    join,
    center: at(156.0, 134.0),
    tilt: -0.02,
    size: 0.95 + 0.2 * ease(run.seconds_since_held, 0.0, 0.12),
    has_earned_meter: join.is_daring(),
  }
}

fn draw_face(pen: Pen, stamp: Stamp) {
  join = stamp.join
  color = if join.is_clean() { ink.safe } else { ink.caution }
  height = if stamp.has_earned_meter { 106.0 } else { 84.0 }
  ink.box(pen, at(-124.0, -42.0), 248.0, height, color, rounding: 10.0)
  ink.box(pen, at(-120.0, -38.0), 240.0, height - 8.0, ink.panel, rounding: 7.0)
  ink.label(pen, words.verdict(join).upper_ascii(), at(0.0, -11.0), 28, color)
  ink.label(pen, "{words.meters(join.stub)} left on the core", at(0.0, 20.0), 17, ink.paper)
  if stamp.has_earned_meter { ink.label(pen, "+1 m", at(0.0, 45.0), 26, ink.brass) }
}
