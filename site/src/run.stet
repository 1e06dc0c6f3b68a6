// A shift as it's watched. This turns the time between frames into ticks, and keeps the few things
// that move in the picture but mean nothing to the rules.
import ./rules/edition { Edition }
import ./rules/flag { Flag }
import ./rules/old_hand
import ./rules/shift { Event, Shift }
import ./rules/spinner { ticks_a_second }

// There's nothing to do while the last roll is printed, so it goes by faster.
const last_roll_speedup = 3.0
const old_hand_margin = 6000

pub type Run {
  pub readonly edition: Edition,
  pub readonly shift: Shift,
  // Whether the old hand is working the button.
  is_demo: Bool,
  // The flag as it stood when this green came on, or when the brush came down for the patch.
  pinned_flag: Flag? = none,
  // The part of a tick that the last frame left over.
  spare_ticks: F64 = 0.0,
  // This goes from 0 when the brush is up to 1 when it's down.
  pub readonly brush_travel: F64 = 0.0,
  // The ticks since the last patch stuck, if any has. They stop when the press does.
  pub readonly ticks_since_join: F64? = none,
  // This is the player's time, so it doesn't go faster on the last roll.
  pub readonly seconds_since_held: F64 = 0.0,
  pub readonly seconds_since_end: F64 = 0.0,
}

pub fn Run.new(edition: Edition, seed: Int, is_demo: Bool = false) -> Run {
  Run { edition, shift: edition.deal(seed), is_demo }
}

pub fn Run.flag(self) -> Flag? { @pinned_flag else flag.foresee(@shift) }

fn Run.pin_flag(edit self) {
  @pinned_flag = if flag.is_pinned(@shift) { @flag() } else { none }
}

pub fn Run.hold(edit self) {
  @shift.hold()
  @pin_flag()
}

pub fn Run.release(edit self, is_wary: Bool = false) {
  // This is read first, since there's no forecast once the brush is down with the patch in reach.
  shown = @flag()
  if is_wary { @shift.release_warily() } else { @shift.release() }
  @pinned_flag = if flag.is_pinned(@shift) { shown } else { none }
}

pub fn Run.clock_off(edit self) {
  @shift.clock_off()
  @pin_flag()
}

pub fn Run.advance(edit self, seconds: F64) -> List<Event> {
  if @shift.is_over() { @seconds_since_end += seconds }
  @seconds_since_held += seconds
  speed = if @shift.stage is :last_roll { last_roll_speedup } else { 1.0 }
  @spare_ticks += seconds * speed * F64(ticks_a_second)

  var events = List<Event>()
  while @spare_ticks >= 1.0 {
    @spare_ticks -= 1.0
    if @tick() is some(event) { events.push(event) }
  }

  events
}

fn Run.tick(edit self) -> Event? {
  if @is_demo { old_hand.work(edit @shift, old_hand_margin) }
  if not @shift.is_over() and edit @ticks_since_join is some(ticks) { ticks += 1.0 }
  event = @shift.tick()
  @pin_flag()
  if event == :stuck { @ticks_since_join = 0.0 }
  if event == :held { @seconds_since_held = 0.0 }

  // The brush comes down much faster than it goes back up.
  if event == :stuck { @brush_travel = 1.0 }
  change = if @shift.stage is :brushing(_) { 0.15 } else { -0.03 }
  @brush_travel = (@brush_travel + change).clamp(0.0, 1.0)
  event
}

// How far the web has been pulled, in millimeters. It turns the press's cylinders.
pub fn Run.travel(self) -> F64 { F64(@shift.paper.web.length + @shift.paper.tail_gap) }
