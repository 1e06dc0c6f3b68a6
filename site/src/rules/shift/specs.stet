// What the shift's claims and proofs are stated in. None of it runs. Some of it looks like the code
// that it checks, and has to stay apart, so that one slip can't change both.
part of shift

// Whether a join that has just stuck has the true stub, slip and strength.
spec fn is_true_account(join: Join, before: Paper, shift: Shift) -> Bool {
  fresh = shift.paper.running_roll()
  old_strength = before.running_roll().strength_between(join.stub - join_length, join.stub)
  fresh_strength = fresh.strength_between(fresh.length - join_length, fresh.length)
  join.stub == shift.paper.stubs - before.stubs
    and join.slip == full_pace - shift.spinner.patch_pace(fresh)
    and join.strength == min(old_strength, fresh_strength)
    and join.is_creased == (old_strength < before.running_roll().strength)
    and shift.running_angle == shift.spinner.angle
}

// Whether a join is under way that nothing can stop from holding, in this many ticks or fewer.
pub spec fn Shift.is_sure_to_hold_within(self, ticks: Int) -> Bool {
  match @stage {
    :brushing(tick) => @is_on_the_green() and brush_ticks - tick + settling_ticks <= ticks
    :settling(join, tick) => join.was_safe() and settling_ticks - tick <= ticks
    else => false
  }
}

// These are `ticks_to_stick` and `is_on_the_green` as they stand partway through a tick, when the
// web has moved and the fresh roll hasn't yet.
spec fn Shift.ticks_to_stick_now(self) -> Int {
  :brushing(tick) = @stage else return 0
  min(brush_ticks - tick, (@paper.left - 1) / @stride + 1)
}

spec fn Shift.is_green_this_tick(self) -> Bool {
  fresh = @paper.fresh_roll() else return false
  ticks = @ticks_to_stick_now()
  nearest_core = @paper.left - @stride * (ticks - 1) - join_length
  strength = joint_strength(@paper.running_roll(), nearest_core, @paper.left, fresh)
  @paper.left > 0
    and dancer.safe_band(strength, fresh.bulge).has(@spinner.patch_pace(fresh))
    and @spinner.reach(@stride, ticks) is some(reach)
    and @spinner.is_patch_in(reach)
}
