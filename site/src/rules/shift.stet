// One run of the press, from the first roll to the last copy or the first tear.
import ./dancer { Band, SettlingTick, resting_tension, settling_ticks }
import ./join { Join }
import ./night { Night, first_stride, is_night_roll }
import ./paper { Paper }
import ./roll { Angle, Roll }
import ./spinner { BrushingTick, Reach, Spinner, Stride, brush_ticks, full_pace }
import ./web { join_length, page_length }

pub const loading_ticks = 160

pub type Stage =
  // The next roll is being lifted into place.
  | loading(tick: Int)
  | ready
  // The brush is pressing the web against the fresh roll, whose speed is held meanwhile.
  | brushing(tick: BrushingTick)
  // The patch has stuck, and the dancer is still swinging.
  | settling(join: Join, tick: SettlingTick)
  | last_roll
  | delivered
  | torn(join: Join)
  | ran_out
  // The player has ended a night. A join that was still settling has neither held nor torn.
  | clocked_off(unsettled: Join?)

// What a tick can bring about, for the page to show or play.
pub type Event = patch_passed | missed | stuck | held | ended

pub type Signal = slow | matched | fast

pub type Shift {
  pub readonly stride: Stride,
  pub readonly paper: Paper,
  pub readonly stage: Stage,
  pub readonly spinner: Spinner = Spinner {},
  pub readonly is_held: Bool = false,
  // Whether the brush has missed since the fresh roll last set off from rest.
  pub readonly has_missed: Bool = false,
  // How far the running roll has turned past the place where its patch was.
  pub readonly running_angle: Angle = 0,
  // The joins that have held.
  pub readonly joins: List<Join> = [],
  // This is none in the six editions that have a fixed speed and supply.
  pub readonly night: Night? = none,
}
  // Each change of roll made one join, which has held, is still in doubt, has torn or was cut off.
  claim @paper.current
    == @joins.size
      + (if @stage is :settling(_, _) | :torn(_) | :clocked_off(some(_)) { 1 } else { 0 })
  // No join has held through more tension than its paper can take.
  claim every join in @joins { join.peak <= join.strength }
  claim if @stage is :settling(join, _) { @tension() <= join.peak <= join.strength }
  claim if @stage is not :settling(_, _) {
    every join in @joins { @tension() <= join.strength }
  }
  claim if @stage is :settling(join, _) { join.bulge == @paper.running_roll().bulge }
  // A mismatch that the paper can't take never holds, even if the roll's thump works against it.
  claim every join in @joins { not join.is_hopeless() }
  claim if @stage is :settling(join, tick) and tick >= join.hardest_tick() {
    not join.is_hopeless()
  }
  // The web tears only when it's overloaded, which never follows a join in the safe band.
  claim if @stage is :torn(join) { join.peak > join.strength and not join.was_safe() }
  // A join that's more than 2.5% off smudges a page, besides those that the join itself is in.
  claim every number in 0..@joins.size {
    if @joins[number].was_rough() { @paper.web.is_smudged_after(number) }
  }
  claim if @stage is :settling(join, _) and join.was_rough() {
    @paper.web.is_smudged_after(@joins.size)
  }
  // A shift is delivered only when every roll has been joined and used up.
  claim if @stage is :last_roll | :delivered { not @paper.has_fresh_roll() }
  claim if @stage is :delivered { @paper.remaining() == 0 and @paper.web.uncut() < page_length }
  // Until then there's always a roll to join, and running out means that the old one is bare.
  claim if @stage is :loading(_) | :ready | :brushing(_) | :ran_out { @paper.has_fresh_roll() }
  claim if @stage is :ran_out { @paper.left == 0 }
  // Only a night is clocked off, and that leaves less than a page to be swept out.
  claim if @stage is :clocked_off(_) { @night is not none and @paper.web.uncut() < page_length }
  // The paper that's inside the press turns to waste just when the shift ends.
  claim @paper.is_swept == @is_over()
  // The roll changes only when the brush is down and the patch is under it.
  claim every pub method {
    if @paper.current != old @paper.current {
      old @stage is :brushing(_) and @spinner.is_patch_at_brush()
    }
  }
  // The brush comes down only as the button is let go.
  claim every pub method {
    if @stage is :brushing(_) and old @stage is not :brushing(_) { old @is_held and not @is_held }
  }
  // The speed and the supply change only in a night, as a join holds within the allowance.
  claim every pub method {
    if @paper.rolls != old @paper.rolls or @stride != old @stride {
      @joins.size == old @joins.size + 1 and @night is not none and not @is_over_allowance()
    }
  }
  claim every pub method { (@night is none) == (old @night is none) }
  // A night's allowance, speed and rolls are what it has earned, and it's never cut short.
  claim if @night is some(night) {
    night.allowance == 20 + @joins.count(join => join.stub < 2000)
      and @stride * spinner.ticks_a_second == min(3600 + 200 * (@paper.rolls.size - 2), 6000)
      and @paper.rolls.size == @joins.size + (if @has_reached_last_roll() { 1 } else { 2 })
  }
  claim if @night is not none {
    every number in 0..@paper.rolls.size { is_night_roll(number, @paper.rolls[number]) }
  }
  claim if @night is not none and @has_reached_last_roll() { @is_over_allowance() }
  // Nothing brings back a shift that has ended.
  claim every pub method {
    if old @is_over() { identical(self, Shift { ..old self, is_held: @is_held }) }
  }

pub fn Shift.new(stride: Stride, take rolls: List<Roll>) -> Shift {
  require not rolls.is_empty()

  paper = Paper(rolls)
  fresh = paper.fresh_roll() else return Shift { stride, paper, stage: :last_roll }
  Shift { stride, paper, stage: :ready, spinner: Spinner { angle: fresh.loaded_at } }
}

pub fn Shift.of_night(seed: Int) -> Shift {
  night = Night(seed)
  Shift { ..Shift(first_stride, night.first_rolls()), night }
}

pub fn Shift.is_over_allowance(self) -> Bool {
  @night is some(night) and night.is_over_allowance(@paper)
}

spec fn Shift.has_reached_last_roll(self) -> Bool {
  @stage is :last_roll | :delivered
    or (@stage is :clocked_off(none) and not @paper.has_fresh_roll())
}

pub fn Shift.is_over(self) -> Bool { @stage is :delivered | :torn(_) | :ran_out | :clocked_off(_) }

pub fn Shift.is_wrecked(self) -> Bool { @stage is :torn(_) | :ran_out }

// The latest join, if it isn't among those that held. It's still settling, has torn or was cut off.
pub fn Shift.unheld_join(self) -> Join? {
  if @stage is :settling(join, _) | :torn(join) | :clocked_off(some(join)) { join } else { none }
}

pub fn Shift.latest_join(self) -> Join? { @unheld_join() else @joins.last() }

// The good copies of a shift that has ended. Only a night keeps them after a wreck.
pub fn Shift.score(self) -> Int? {
  claim if result is some(score) { @is_over() and score * page_length == @paper.printed() }
  claim (result is none) == (not @is_over() or (@night is none and @stage is not :delivered))

  if @stage is :delivered or (@is_over() and @night is not none) { @paper.web.copies } else { none }
}

// Whether the running roll is known to be the last. A night can't tell until its join has held.
pub fn Shift.is_on_last_roll(self) -> Bool {
  not @paper.has_fresh_roll() and (@night is none or @stage is not :settling(_, _))
}

// Whether a fresh roll is on the spindle, waiting to be joined.
pub fn Shift.is_armed(self) -> Bool { @stage is :ready | :brushing(_) }

pub fn Shift.tension(self) -> Int {
  match @stage {
    :settling(join, tick) => tension_of(@paper.running_roll(), @running_angle, join, tick)
    :delivered | :torn(_) | :ran_out | :clocked_off(_) => 0
    else => resting_tension + dancer.thump(@paper.running_roll().rise_at(@running_angle))
  }
}

fn tension_of(roll: Roll, angle: Angle, join: Join, tick: SettlingTick) -> Int {
  max(resting_tension + dancer.thump(roll.rise_at(angle)) + dancer.jerk(join.slip, tick), 0)
}

// How many ticks the patch has in which to stick, if the brush is down or comes down now. They end
// when the brush lifts, or when the old roll runs out.
fn Shift.ticks_to_stick(self) -> Int {
  until_lifted = if @stage is :brushing(tick) { brush_ticks - tick } else { brush_ticks }
  min(until_lifted, (@paper.left - 1) / @stride)
}

// The stretch of the fresh roll that the brush would meet in time. The picture shows it as an arc.
pub fn Shift.reach(self) -> Reach? { @spinner.reach(@stride, @ticks_to_stick()) }

pub fn Shift.is_patch_in_reach(self) -> Bool {
  @spinner.is_patch_in_reach(@stride, @ticks_to_stick())
}

// The strength of the weakest paper that the patch could stick to, if the brush came down now.
pub fn Shift.strength_ahead(self, fresh: Roll) -> Int {
  nearest_core = @paper.left - @stride * @ticks_to_stick() - join_length
  joint_strength(@paper.running_roll(), nearest_core, @paper.left, fresh)
}

fn joint_strength(running: Roll, from: Int, to: Int, fresh: Roll) -> Int {
  claim 540 <= result <= 1200

  outer_layer = fresh.strength_between(fresh.length - join_length, fresh.length)
  min(running.strength_between(from, to), outer_layer)
}

pub fn Shift.safe_band(self, fresh: Roll) -> Band {
  dancer.safe_band(@strength_ahead(fresh), fresh.bulge)
}

// How the fresh roll's patch compares with the safe band, if there's a roll waiting to be joined.
pub fn Shift.signal(self) -> Signal? {
  if not @is_armed() { return none }
  fresh = try @paper.fresh_roll()
  (band, pace) = (@safe_band(fresh), @spinner.patch_pace(fresh))
  if band.has(pace) { :matched } else if pace < band.slowest { :slow } else { :fast }
}

// Whether the arc is green, and has some of the patch in it.
pub fn Shift.is_on_the_green(self) -> Bool { @signal() == :matched and @is_patch_in_reach() }

// Whether letting go now is sure to make a join that holds.
pub fn Shift.is_safe_to_release(self) -> Bool {
  // The button lights by this, and promise.stet is about the green.
  claim if result { @is_on_the_green() }

  @stage is :ready and @is_on_the_green()
}

// Whether a join is under way that nothing can stop from holding, in this many ticks or fewer.
pub spec fn Shift.is_sure_to_hold_within(self, ticks: Int) -> Bool {
  match @stage {
    :brushing(tick) => @is_on_the_green() and brush_ticks - tick + settling_ticks <= ticks
    :settling(join, tick) => join.was_safe() and settling_ticks - tick <= ticks
    else => false
  }
}

pub fn Shift.hold(edit self) {
  claim identical(self, Shift { ..old self, is_held: true })

  @is_held = true
}

// Letting go brings the brush down, if there's a fresh roll ready for it.
pub fn Shift.release(edit self) {
  // It does nothing else, so the paper and the fresh roll change only as time passes.
  claim identical(self, Shift { ..old self, is_held: false, stage: @stage })
  claim @stage == old @stage or (old @stage is :ready and @stage == :brushing(0))

  if @is_held and @stage is :ready { @stage = :brushing(0) }
  @is_held = false
}

// Lets go as if it may not have been meant. The brush comes down on the green, and nowhere else.
pub fn Shift.release_warily(edit self) {
  claim identical(self, Shift { ..old self, is_held: false, stage: @stage })
  claim if old @is_held and (old self).is_safe_to_release() {
    @stage == :brushing(0)
  } else {
    @stage == old @stage
  }

  if @is_safe_to_release() { @release() } else { @is_held = false }
}

pub fn Shift.can_clock_off(self) -> Bool { @night is not none and not @is_over() }

// Ends a night where it stands, with the copies that were on their way.
pub fn Shift.clock_off(edit self) {
  spec is_allowed = old @night is not none and not old @is_over()
  claim if is_allowed { @stage is :clocked_off(_) } else { identical(self, old self) }

  // It never scores fewer copies than there were when the press stopped.
  claim if is_allowed { @score() is some(score) and score >= old @paper.web.copies }

  // Every whole page is cut, and just the paper that was on the rolls remains.
  claim if is_allowed {
    @paper.web.pages.size == old @paper.web.length / page_length
      and @paper.remaining()
        == old @paper.left + (old @paper.rolls)[old @paper.current + 1..].sum(roll => roll.length)
  }

  // It neither makes nor mends a join or a smudge, so a join that's in doubt doesn't hold.
  claim @joins == old @joins and @night == old @night
  claim @paper.web.joins == old @paper.web.joins and @paper.web.smudges == old @paper.web.smudges

  if not @can_clock_off() { return }
  @paper.cut_at_brush()
  unsettled = @unheld_join()
  _ = end(edit @paper, edit @stage, :clocked_off(unsettled))
}

pub fn Shift.tick(edit self) -> Event? {
  // The press never stops or slows for a change of roll.
  claim @stride >= old @stride
  claim if not old @is_over() {
    @paper.web.length == old @paper.web.length + min(old @stride, old @paper.left)
  }

  // A roll is fetched just when a join has held within the allowance.
  claim if result == :held and @night is not none and not @is_over_allowance() {
    @paper.rolls.size == old @paper.rolls.size + 1
      and @paper.rolls[..@paper.rolls.size - 1] == old @paper.rolls
      and @stride == min(old @stride + 1, 30)
  } else {
    @paper.rolls == old @paper.rolls and @stride == old @stride
  }

  // A new join is judged by the patch's true speed, and by the weaker of the two papers.
  claim if @paper.current != old @paper.current {
    @stage is :settling(join, 0) and is_true_account(join, old @paper, self)
  }

  // The brush doesn't help the patch along. Under it, the fresh roll turns on just as it was.
  claim if old @stage is :brushing(_) and not @is_over() {
    @spinner == Spinner {
      pace: old @spinner.pace,
      angle: (old @spinner.angle + (old @spinner).step(@stride)) % roll.full_turn,
    }
  }

  // A miss is a brush that has stayed down for its whole time, and has never met the patch.
  claim (result == :missed) == (old @stage is :brushing(_) and @stage is :ready)
  claim if old @stage is :brushing(tick) {
    match @stage {
      :brushing(next) => next == tick + 1 and not @spinner.is_patch_at_brush()
      :ready => tick + 1 == brush_ticks and not @spinner.is_patch_at_brush()
      else => @stage is :settling(_, 0) | :ran_out
    }
  }

  // Nothing smudges the web but a rough join or a brush that misses.
  claim if @paper.web.smudges != old @paper.web.smudges {
    result == :missed or (result == :stuck and @stage is :settling(join, _) and join.was_rough())
  }

  // Nothing but its peak changes while it settles, and it holds only after the last swing.
  claim if old @stage is :settling(before, tick) {
    match @stage {
      :settling(after, next) => after == Join { ..before, peak: after.peak } and next == tick + 1
      :torn(after) => after == Join { ..before, peak: after.peak }
      else => @joins == old @joins + [before] and tick + 1 == settling_ticks
    }
  }

  // A join that's sure to hold stays so, and comes a tick nearer to it.
  claim every ticks: Int {
    if (old self).is_sure_to_hold_within(ticks) {
      result == :held or @is_sure_to_hold_within(ticks - 1)
    }
  }

  claim @joins.size == old @joins.size + (if result == :held { 1 } else { 0 })
  claim if old @is_over() { identical(self, old self) } else { @stage is not :clocked_off(_) }

  if @is_over() { return none }
  if @stage is :settling(join, tick) { return @settle(join, tick) }

  spec was_green = @stage is :brushing(_) and @is_on_the_green()
  spec before = self
  run_press(edit @paper, edit @running_angle, @stride)

  // The paper that has just gone by was allowed for when the arc showed green.
  prove if was_green {
    @ticks_to_stick_now() == before.ticks_to_stick() and @is_green_this_tick()
  }

  if @paper.has_run_out() { return end(edit @paper, edit @stage, :ran_out) }
  match @stage {
    :loading(tick) => @stage = if tick + 1 < loading_ticks { :loading(tick + 1) } else { :ready }
    :ready => return @spin()
    :brushing(tick) => return @brush(tick)
    :last_roll if @paper.is_last_roll_through() => return end(edit @paper, edit @stage, :delivered)
    else => {}
  }

  none
}

spec fn is_true_account(join: Join, before: Paper, shift: Shift) -> Bool {
  fresh = shift.paper.running_roll()
  old_strength = before.running_roll().strength_between(join.stub - join_length, join.stub)
  fresh_strength = fresh.strength_between(fresh.length - join_length, fresh.length)
  join.stub == shift.paper.stubs - before.stubs
    and join.slip == full_pace - shift.spinner.patch_pace(fresh)
    and join.strength == min(old_strength, fresh_strength)
    and join.is_creased == (old_strength < before.running_roll().strength)
    and shift.running_angle == shift.spinner.angle
}

// This and `end` take fields and not the shift, so that `settle` can call them partway through a
// tick. The shift's claims don't hold then, since the join's peak has yet to catch up.
fn run_press(edit paper: Paper, edit angle: Angle, stride: Stride) {
  proved require not paper.is_swept

  // A roll turns faster as it shrinks.
  if paper.left > 0 {
    step = F64(stride * 1000) / paper.running_roll().size_with(paper.left)
    angle = roll.turned(angle, step.to_int_clamped(0, roll.full_turn))
  }

  paper.run(stride)
}

// Every shift ends here.
fn end(edit paper: Paper, edit stage: Stage, ending: Stage) -> Event {
  proved require not paper.is_swept
  proved require match ending {
    :ran_out => paper.has_run_out()
    :delivered => paper.is_last_roll_through()
    else => ending is :torn(_) | :clocked_off(_)
  }

  paper.sweep()
  stage = ending
  :ended
}

fn Shift.spin(edit self) -> Event? {
  if @spinner.pace == 0 { @has_missed = false }
  if @is_held { @spinner.drive() } else { @spinner.coast() }
  before = @spinner.angle
  @spinner.turn(@stride)
  if @spinner.angle < before { :patch_passed } else { none }
}

// These are `ticks_to_stick` and `is_on_the_green` as they stand partway through a tick, when the
// web has moved and the fresh roll hasn't yet.
spec fn Shift.ticks_to_stick_now(self) -> Int {
  :brushing(tick) = @stage else return 0
  min(brush_ticks - tick, (@paper.left - 1) / @stride + 1)
}

spec fn Shift.is_green_this_tick(self) -> Bool {
  fresh = @paper.fresh_roll() else return false
  ticks = @ticks_to_stick_now()
  nearest_core = @paper.left - @stride * (ticks - 1) - join_length
  strength = joint_strength(@paper.running_roll(), nearest_core, @paper.left, fresh)
  @paper.left > 0
    and dancer.safe_band(strength, fresh.bulge).has(@spinner.patch_pace(fresh))
    and @spinner.reach(@stride, ticks) is some(reach)
    and @spinner.is_patch_in(reach)
}

fn Shift.brush(edit self, tick: BrushingTick) -> Event? {
  proved require @stage == :brushing(tick)
  claim if (old self).is_green_this_tick() {
    @is_sure_to_hold_within(brush_ticks - tick - 1 + settling_ticks)
  }

  @spinner.turn(@stride)
  if @spinner.is_patch_at_brush() and @paper.fresh_roll() is some(fresh) {
    return @stick(@join_with(fresh))
  }

  if tick + 1 < brush_ticks {
    @stage = :brushing(tick + 1)
    return none
  }

  // The bare roll has only scuffed the web.
  @paper.smudge(page_length)
  @stage = :ready
  @has_missed = true
  :missed
}

fn Shift.join_with(self, fresh: Roll) -> Join {
  (from, to) = (@paper.left - join_length, @paper.left)
  Join {
    slip: full_pace - @spinner.patch_pace(fresh),
    strength: joint_strength(@paper.running_roll(), from, to, fresh),
    is_creased: @paper.running_roll().is_creased(from, to),
    bulge: fresh.bulge,
    stub: @paper.left,
  }
}

fn Shift.stick(edit self, take join: Join) -> Event {
  // No join is made unless the brush is down and the patch is under it.
  proved require @stage is :brushing(_) and @spinner.is_patch_at_brush()
  proved require @paper.fresh_roll()?.bulge == join.bulge

  @paper.smudge(join.smudge_length())
  @paper.change_roll()
  @running_angle = @spinner.angle
  join.peak = tension_of(@paper.running_roll(), @running_angle, join, 0)
  @stage = :settling(join, 0)
  :stuck
}

fn Shift.settle(edit self, take join: Join, tick: SettlingTick) -> Event? {
  proved require @stage == :settling(join, tick)

  run_press(edit @paper, edit @running_angle, @stride)
  if tick + 1 == settling_ticks {
    if edit @night is some(night) { night.follow_join(join, edit @paper, edit @stride) }
    @joins.push(join)
    (@stage, @spinner) = next_roll(@paper)
    return :held
  }

  join.peak = max(join.peak, tension_of(@paper.running_roll(), @running_angle, join, tick + 1))
  if join.peak > join.strength { return end(edit @paper, edit @stage, :torn(join)) }
  @stage = :settling(join, tick + 1)
  none
}

fn next_roll(paper: Paper) -> (Stage, Spinner) {
  fresh = paper.fresh_roll() else return (:last_roll, Spinner {})
  (:loading(0), Spinner { angle: fresh.loaded_at })
}
