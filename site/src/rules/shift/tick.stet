// What a 200th of a second does to a shift.
part of shift

pub const loading_ticks = 160

// What a tick can bring about, for the page to show or play.
pub type Event = patch_passed | missed | stuck | held | ended

pub fn Shift.tick(edit self) -> Event? {
  // The press never stops or slows for a change of roll.
  claim @stride >= old @stride
  claim if not old @is_over() {
    @paper.web.length == old @paper.web.length + min(old @stride, old @paper.left)
  }

  // A roll is fetched just when a join has held within the allowance.
  claim if result == :held and @night is not none and not @is_over_allowance() {
    @paper.rolls.size == old @paper.rolls.size + 1
      and @paper.rolls[..@paper.rolls.size - 1] == old @paper.rolls
      and @stride == min(old @stride + 1, 30)
  } else {
    @paper.rolls == old @paper.rolls and @stride == old @stride
  }

  // A new join is judged by the patch's true speed, and by the weaker of the two papers.
  claim if @paper.current != old @paper.current {
    @stage is :settling(join, 0) and is_true_account(join, old @paper, self)
  }

  // The brush doesn't help the patch along. Under it, the fresh roll turns on just as it was.
  claim if old @stage is :brushing(_) and not @is_over() {
    @spinner == Spinner {
      pace: old @spinner.pace,
      angle: (old @spinner.angle + (old @spinner).step(@stride)) % roll.full_turn,
    }
  }

  // A miss is a brush that has stayed down for its whole time, and has never met the patch.
  claim (result == :missed) == (old @stage is :brushing(_) and @stage is :ready)
  claim if old @stage is :brushing(tick) {
    match @stage {
      :brushing(next) => next == tick + 1 and not @spinner.is_patch_at_brush()
      :ready => tick + 1 == brush_ticks and not @spinner.is_patch_at_brush()
      else => @stage is :settling(_, 0) | :ran_out
    }
  }

  // Nothing smudges the web but a rough join or a brush that misses.
  claim if @paper.web.smudges != old @paper.web.smudges {
    result == :missed or (result == :stuck and @stage is :settling(join, _) and join.was_rough())
  }

  // Nothing but its peak changes while it settles, and it holds only after the last swing.
  claim if old @stage is :settling(before, tick) {
    match @stage {
      :settling(after, next) => after == Join { ..before, peak: after.peak } and next == tick + 1
      :torn(after) => after == Join { ..before, peak: after.peak }
      else => @joins == old @joins + [before] and tick + 1 == settling_ticks
    }
  }

  // A join that's sure to hold stays so, and comes a tick nearer to it.
  claim every ticks: Int {
    if (old self).is_sure_to_hold_within(ticks) {
      result == :held or @is_sure_to_hold_within(ticks - 1)
    }
  }

  claim @joins.size == old @joins.size + (if result == :held { 1 } else { 0 })
  claim if old @is_over() { identical(self, old self) } else { @stage is not :clocked_off(_) }

  if @is_over() { return none }
  if @stage is :settling(join, tick) { return @settle(join, tick) }

  spec was_green = @stage is :brushing(_) and @is_on_the_green()
  spec before = self
  run_press(edit @paper, edit @running_angle, @stride)

  // The paper that has just gone by was allowed for when the arc showed green.
  prove if was_green {
    @ticks_to_stick_now() == before.ticks_to_stick() and @is_green_this_tick()
  }

  if @paper.has_run_out() { return end(edit @paper, edit @stage, :ran_out) }
  match @stage {
    :loading(tick) => @stage = if tick + 1 < loading_ticks { :loading(tick + 1) } else { :ready }
    :ready => return @spin()
    :brushing(tick) => return @brush(tick)
    :last_roll if @paper.is_last_roll_through() => return end(edit @paper, edit @stage, :delivered)
    else => {}
  }

  none
}

// This and `end` take fields and not the shift, so that `settle` can call them partway through a
// tick. The shift's claims don't hold then, since the join's peak has yet to catch up.
fn run_press(edit paper: Paper, edit angle: Angle, stride: Stride) {
  proved require not paper.is_swept

  // A roll turns faster as it shrinks.
  if paper.left > 0 {
    step = F64(stride * 1000) / paper.running_roll().size_with(paper.left)
    angle = roll.turned(angle, step.to_int_clamped(0, roll.full_turn))
  }

  paper.run(stride)
}

// Every shift ends here.
fn end(edit paper: Paper, edit stage: Stage, ending: Stage) -> Event {
  proved require not paper.is_swept
  proved require match ending {
    :ran_out => paper.has_run_out()
    :delivered => paper.is_last_roll_through()
    else => ending is :torn(_) | :clocked_off(_)
  }

  paper.sweep()
  stage = ending
  :ended
}

fn Shift.spin(edit self) -> Event? {
  if @spinner.pace == 0 { @has_missed = false }
  if @is_held { @spinner.drive() } else { @spinner.coast() }
  before = @spinner.angle
  @spinner.turn(@stride)
  if @spinner.angle < before { :patch_passed } else { none }
}

fn Shift.brush(edit self, tick: BrushingTick) -> Event? {
  proved require @stage == :brushing(tick)
  claim if (old self).is_green_this_tick() {
    @is_sure_to_hold_within(brush_ticks - tick - 1 + settling_ticks)
  }

  @spinner.turn(@stride)
  if @spinner.is_patch_at_brush() and @paper.fresh_roll() is some(fresh) {
    return @stick(@join_with(fresh))
  }

  if tick + 1 < brush_ticks {
    @stage = :brushing(tick + 1)
    return none
  }

  // The bare roll has only scuffed the web.
  @paper.smudge(page_length)
  @stage = :ready
  @has_missed = true
  :missed
}

fn Shift.join_with(self, fresh: Roll) -> Join {
  (from, to) = (@paper.left - join_length, @paper.left)
  Join {
    slip: full_pace - @spinner.patch_pace(fresh),
    strength: joint_strength(@paper.running_roll(), from, to, fresh),
    is_creased: @paper.running_roll().is_creased(from, to),
    bulge: fresh.bulge,
    stub: @paper.left,
  }
}

fn Shift.stick(edit self, take join: Join) -> Event {
  // No join is made unless the brush is down and the patch is under it.
  proved require @stage is :brushing(_) and @spinner.is_patch_at_brush()
  proved require @paper.fresh_roll()?.bulge == join.bulge

  @paper.smudge(join.smudge_length())
  @paper.change_roll()
  @running_angle = @spinner.angle
  join.peak = tension_of(@paper.running_roll(), @running_angle, join, 0)
  @stage = :settling(join, 0)
  :stuck
}

fn Shift.settle(edit self, take join: Join, tick: SettlingTick) -> Event? {
  proved require @stage == :settling(join, tick)

  run_press(edit @paper, edit @running_angle, @stride)
  if tick + 1 == settling_ticks {
    if edit @night is some(night) { night.follow_join(join, edit @paper, edit @stride) }
    @joins.push(join)
    (@stage, @spinner) = next_roll(@paper)
    return :held
  }

  join.peak = max(join.peak, tension_of(@paper.running_roll(), @running_angle, join, tick + 1))
  if join.peak > join.strength { return end(edit @paper, edit @stage, :torn(join)) }
  @stage = :settling(join, tick + 1)
  none
}

fn next_roll(paper: Paper) -> (Stage, Spinner) {
  fresh = paper.fresh_roll() else return (:last_roll, Spinner {})
  (:loading(0), Spinner { angle: fresh.loaded_at })
}
