// One run of the press, from the first roll to the last copy or the first tear. This file has a
// shift's state and what always holds of it, and its parts have what changes it.
import ./dancer { Band, SettlingTick, resting_tension, settling_ticks }
import ./join { Join }
import ./night { Night, first_stride, is_night_roll }
import ./paper { Paper }
import ./roll { Angle, Roll }
import ./spinner { BrushingTick, Reach, Spinner, Stride, brush_ticks, full_pace }
import ./web { join_length, page_length }

part shift/button, shift/green, shift/night, shift/specs, shift/tick

pub type Stage =
  // The next roll is being lifted into place.
  | loading(tick: Int)
  | ready
  // The brush is pressing the web against the fresh roll, whose speed is held meanwhile.
  | brushing(tick: BrushingTick)
  // The patch has stuck, and the dancer is still swinging.
  | settling(join: Join, tick: SettlingTick)
  | last_roll
  | delivered
  | torn(join: Join)
  | ran_out
  // The player has ended a night. A join that was still settling has neither held nor torn.
  | clocked_off(unsettled: Join?)

pub type Shift {
  pub readonly stride: Stride,
  pub readonly paper: Paper,
  pub readonly stage: Stage,
  pub readonly spinner: Spinner = Spinner {},
  pub readonly is_held: Bool = false,
  // Whether the brush has missed since the fresh roll last set off from rest.
  pub readonly has_missed: Bool = false,
  // How far the running roll has turned past the place where its patch was.
  pub readonly running_angle: Angle = 0,
  // The joins that have held.
  pub readonly joins: List<Join> = [],
  // This is none on a weekday, which has a fixed speed and supply.
  pub readonly night: Night? = none,
}
  // Each change of roll made one join, which has held, is still in doubt, has torn or was cut off.
  claim @paper.current
    == @joins.size
      + (if @stage is :settling(_, _) | :torn(_) | :clocked_off(some(_)) { 1 } else { 0 })
  // No join has held through more tension than its paper can take.
  claim every join in @joins { join.peak <= join.strength }
  claim if @stage is :settling(join, _) { @tension() <= join.peak <= join.strength }
  claim if @stage is not :settling(_, _) {
    every join in @joins { @tension() <= join.strength }
  }
  claim if @stage is :settling(join, _) { join.bulge == @paper.running_roll().bulge }
  // A mismatch that the paper can't take never holds, even if the roll's thump works against it.
  claim every join in @joins { not join.is_hopeless() }
  claim if @stage is :settling(join, tick) and tick >= join.hardest_tick() {
    not join.is_hopeless()
  }
  // The web tears only when it's overloaded, which never follows a join in the safe band.
  claim if @stage is :torn(join) { join.peak > join.strength and not join.was_safe() }
  // A join that's more than 2.5% off smudges a page, besides those that the join itself is in.
  claim every number in 0..@joins.size {
    if @joins[number].was_rough() { @paper.web.is_smudged_after(number) }
  }
  claim if @stage is :settling(join, _) and join.was_rough() {
    @paper.web.is_smudged_after(@joins.size)
  }
  // A shift is delivered only when every roll has been joined and used up.
  claim if @stage is :last_roll | :delivered { not @paper.has_fresh_roll() }
  claim if @stage is :delivered { @paper.remaining() == 0 and @paper.web.uncut() < page_length }
  // Until then there's always a roll to join, and running out means that the old one is bare.
  claim if @stage is :loading(_) | :ready | :brushing(_) | :ran_out { @paper.has_fresh_roll() }
  claim if @stage is :ran_out { @paper.left == 0 }
  // Only a night is clocked off, and that leaves less than a page to be swept out.
  claim if @stage is :clocked_off(_) { @night is not none and @paper.web.uncut() < page_length }
  // The paper that's inside the press turns to waste just when the shift ends.
  claim @paper.is_swept == @is_over()
  // Nothing brings back a shift that has ended.
  claim every pub method {
    if old @is_over() { identical(self, Shift { ..old self, is_held: @is_held }) }
  }
  // The roll changes only when the brush is down and the patch is under it.
  claim every pub method {
    if @paper.current != old @paper.current {
      old @stage is :brushing(_) and @spinner.is_patch_at_brush()
    }
  }
  // The brush comes down only as the button is let go.
  claim every pub method {
    if @stage is :brushing(_) and old @stage is not :brushing(_) { old @is_held and not @is_held }
  }
  // The speed and the supply change only in a night, as a join holds within the allowance.
  claim every pub method {
    if @paper.rolls != old @paper.rolls or @stride != old @stride {
      @joins.size == old @joins.size + 1 and @night is not none and not @is_over_allowance()
    }
  }
  claim every pub method { (@night is none) == (old @night is none) }
  // A night has what it has earned and its own rolls, and is never cut short (shift/night.stet).
  claim if @night is some(night) { @has_what_it_earned(night) }
  claim if @night is not none { @has_night_rolls() }
  claim if @night is not none and @has_reached_last_roll() { @is_over_allowance() }

pub fn Shift.new(stride: Stride, take rolls: List<Roll>) -> Shift {
  require not rolls.is_empty()

  paper = Paper(rolls)
  fresh = paper.fresh_roll() else return Shift { stride, paper, stage: :last_roll }
  Shift { stride, paper, stage: :ready, spinner: Spinner { angle: fresh.loaded_at } }
}

pub fn Shift.is_over(self) -> Bool { @stage is :delivered | :torn(_) | :ran_out | :clocked_off(_) }

pub fn Shift.is_wrecked(self) -> Bool { @stage is :torn(_) | :ran_out }

// The latest join, if it isn't among those that held. It's still settling, has torn or was cut off.
pub fn Shift.unheld_join(self) -> Join? {
  if @stage is :settling(join, _) | :torn(join) | :clocked_off(some(join)) { join } else { none }
}

pub fn Shift.latest_join(self) -> Join? { @unheld_join() else @joins.last() }

// The good copies of a shift that has ended. Only a night keeps them after a wreck.
pub fn Shift.score(self) -> Int? {
  claim if result is some(score) { @is_over() and score * page_length == @paper.printed() }
  claim (result is none) == (not @is_over() or (@night is none and @stage is not :delivered))

  if @stage is :delivered or (@is_over() and @is_night()) { @paper.web.copies } else { none }
}

// Whether the running roll is known to be the last. A night can't tell until its join has held.
pub fn Shift.is_on_last_roll(self) -> Bool {
  not @paper.has_fresh_roll() and not (@is_night() and @stage is :settling(_, _))
}

// Whether a fresh roll is on the spindle, waiting to be joined.
pub fn Shift.is_armed(self) -> Bool { @stage is :ready | :brushing(_) }

pub fn Shift.tension(self) -> Int {
  match @stage {
    :settling(join, tick) => tension_of(@paper.running_roll(), @running_angle, join, tick)
    :delivered | :torn(_) | :ran_out | :clocked_off(_) => 0
    else => resting_tension + dancer.thump(@paper.running_roll().rise_at(@running_angle))
  }
}

fn tension_of(roll: Roll, angle: Angle, join: Join, tick: SettlingTick) -> Int {
  max(resting_tension + dancer.thump(roll.rise_at(angle)) + dancer.jerk(join.slip, tick), 0)
}
