// The flag on the strip. It looks ahead by playing a copy of the shift, so it allows for whatever
// the rules do: a lopsided roll, creases, a brush that's down and the end of the old roll.
import ./join { clean_slip }
import ./shift { Shift }
import ./spinner { full_pace, ticks_a_second }

// A green is fair if it stays lit, at speed, for this long on end.
const fair_ticks = ticks_a_second / 4

// The stub is the length that the join would leave on the core.
pub type Flag = join_here(stub: Size) | too_late | too_fast

// Whether the flag stays where it is. A new forecast would give up on a fair green when there was
// less than a quarter of a second of it left, and would have nothing to say once it was taken.
pub fn is_pinned(shift: Shift) -> Bool {
  if shift.stage is not :brushing(_) { return is_lit_at_speed(shift) }
  shift.reach() is some(reach) and shift.spinner.is_patch_in(reach)
}

// Whether the button is lit, with the patch at 97.5% or faster.
fn is_lit_at_speed(shift: Shift) -> Bool {
  shift.is_held
    and shift.paper.fresh_roll() is some(fresh)
    and shift.spinner.patch_pace(fresh) >= full_pace - clean_slip
    and shift.is_safe_to_release()
}

// What would come of holding from now on, and letting go on the first fair green. It counts a green
// that's already lit only from now. It's none if there's no roll waiting, or the patch is about to
// stick.
pub fn foresee(take shift: Shift) -> Flag? {
  shift.hold()
  var lit_ticks = 0, stub: Size = 0
  while shift.is_armed() {
    lit_ticks = if is_lit_at_speed(shift) { lit_ticks + 1 } else { 0 }
    if lit_ticks == 1 { stub = stub_if_let_go(copy shift) }
    if lit_ticks == fair_ticks { return :join_here(stub) }
    if shift.paper.left <= shift.stride {
      return if shift.signal() == :fast { :too_fast } else { :too_late }
    }

    _ = shift.tick()
  }

  none
}

fn stub_if_let_go(take shift: Shift) -> Size {
  shift.release()
  while shift.stage is :brushing(_) { _ = shift.tick() }
  :settling(join, _) = shift.stage else panic("letting go on the green makes a join")
  join.stub
}
