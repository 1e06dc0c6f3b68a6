// The old roll's send-off: its stub drops away, and a stamp says how the join went.
import browser
import ./ink { Pen, at, ease }
import ./layout { Reel }
import ../rules/join { Join }
import ../run { Run }
import ../words

fn latest_join(run: Run) -> Join? {
  if run.shift.stage is :settling(join, _) | :torn(join) { return join }
  run.shift.joins.last()
}

pub fn falling_stub(run: Run) -> Reel? {
  join = try latest_join(run)
  ticks = run.ticks_since_join() + 200.0 * run.seconds_since_end
  if ticks > 150.0 { return none }
  paper = run.shift.paper
  Reel {
    roll: paper.rolls[paper.current - 1],
    left: join.stub,
    spindle: layout.running_spindle.moved(-0.4 * ticks, 0.02 * ticks * ticks),
    turns: ticks / 100.0,
  }
}

// The stamp waits until the dancer's worst swings are over.
pub fn draw(pen: Pen, run: Run) {
  join = latest_join(run) else return
  ticks = run.ticks_since_join()
  if run.shift.is_over() or not (110.0 < ticks < 520.0) { return }

  color = if join.is_clean() { ink.safe } else { ink.caution }
  size = 1.6 - 0.6 * ease(ticks, 110.0, 135.0)
  pen.save()
  pen.global_alpha = ease(ticks, 110.0, 130.0) - ease(ticks, 470.0, 520.0)
  pen.translate(160, 150)
  pen.rotate(-0.07)
  pen.scale(size, size)
  ink.box(pen, at(-124.0, -42.0), 248.0, 84.0, color, rounding: 10.0)
  ink.box(pen, at(-120.0, -38.0), 240.0, 76.0, ink.panel, rounding: 7.0)
  ink.label(pen, words.verdict(join).upper_ascii(), at(0.0, -11.0), 28, color)
  ink.label(pen, "{words.meters(join.stub)} left on the core", at(0.0, 20.0), 17, ink.paper)
  pen.restore()
}
