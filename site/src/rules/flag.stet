// The flag on the strip. It looks ahead by playing a copy of the shift, so it allows for whatever
// the rules do: a lopsided roll, creases, a brush that's down and the end of the old roll.
import ./join { clean_slip }
import ./roll { Roll }
import ./shift { Shift }
import ./spinner { Spinner, Stride, brush_ticks, full_pace, ticks_a_second }

// A green is fair if it stays lit, at speed, for this long on end.
const fair_ticks = ticks_a_second / 4

// That's 97.5% or faster, where a join is no longer slow enough to smudge.
fn is_at_speed(pace: Int) -> Bool { pace >= full_pace - clean_slip }

// The stub is the length that the join would leave on the core.
pub type Flag = join_here(stub: Size) | too_late | too_fast

// Whether the flag stays where it is. A new forecast would give up on a fair green when there was
// less than a quarter of a second of it left, and would have nothing to say once it was taken.
pub fn is_pinned(shift: Shift) -> Bool {
  if shift.stage is :brushing(_) { shift.is_patch_in_reach() } else { is_lit_at_speed(shift) }
}

// Whether the button is lit, with the patch at speed.
fn is_lit_at_speed(shift: Shift) -> Bool {
  // This is what promise.stet needs, for letting go to make a join that holds.
  claim if result { shift.is_held and shift.is_on_the_green() }
  claim if result and shift.paper.fresh_roll() is some(fresh) {
    shift.spinner.patch_pace(fresh) * 1000 >= 975 * full_pace
  }

  shift.is_held
    and shift.paper.fresh_roll() is some(fresh)
    and is_at_speed(shift.spinner.patch_pace(fresh))
    and shift.is_safe_to_release()
}

// What would come of holding from now on, and letting go on the first fair green. It counts a green
// that's already lit only from now. It's none if there's no roll waiting, or the patch is about to
// stick.
pub fn foresee(take shift: Shift) -> Flag? {
  // If a hold starts while the flag is green, a fair green comes before the old roll runs out.
  claim if result is some(:join_here(at_flag)) {
    any from: Int {
      is_fair_green(old shift, from) and at_flag == stub_if_let_go(held_for(old shift, from))
    }
  }

  spec start = shift
  spec var now = 0
  shift.hold()
  var lit_ticks = 0, stub: Size = 0
  while shift.is_armed() {
    invariant 0 <= lit_ticks <= now
      and lit_ticks < fair_ticks
      and identical(shift, held_for(start, now))
    invariant if shift.is_armed() { now + shift.paper.left <= start.paper.left }
    invariant every tick in now - lit_ticks..now { is_lit_at_speed(held_for(start, tick)) }
    invariant if lit_ticks > 0 { stub == stub_if_let_go(held_for(start, now - lit_ticks)) }

    lit_ticks = if is_lit_at_speed(shift) { lit_ticks + 1 } else { 0 }
    if lit_ticks == 1 { stub = stub_if_let_go(copy shift) }
    if lit_ticks == fair_ticks { return :join_here(stub) }

    if shift.paper.left <= shift.stride {
      return if shift.signal() == :fast { :too_fast } else { :too_late }
    }

    shift = a_tick_later(shift)
    spec now += 1
  }

  none
}

spec fn held_for(shift: Shift, ticks: Int) -> Shift {
  if ticks > 0 { return a_tick_later(held_for(shift, ticks - 1)) }
  var held = shift
  held.hold()
  held
}

// A forecast and its claim share this, so that the prover can see that they keep in step.
pub fn a_tick_later(take shift: Shift) -> Shift {
  _ = shift.tick()
  shift
}

// Whether a hold that starts now has a fair green, which comes on after this many ticks.
spec fn is_fair_green(shift: Shift, from: Int) -> Bool {
  from >= 0 and every tick in from..from + 50 { is_lit_at_speed(held_for(shift, tick)) }
}

fn stub_if_let_go(take shift: Shift) -> Size {
  shift.release()
  while shift.stage is :brushing(_) { _ = shift.tick() }
  :settling(join, _) = shift.stage else panic("letting go on the green makes a join")
  join.stub
}

// The patch's pace in each tick of the first fair green, if a roll is spun up from rest beside
// paper that's long enough and strong enough. It needs no shift, so it can judge a roll that's
// being dealt.
pub fn first_fair_paces(fresh: Roll, stride: Stride) -> List<Int> {
  var spinner = Spinner { angle: fresh.loaded_at }, paces = List<Int>()
  while paces.size < fair_ticks {
    spinner.drive()
    spinner.turn(stride)
    pace = spinner.patch_pace(fresh)
    if is_at_speed(pace) and spinner.is_patch_in_reach(stride, brush_ticks) {
      paces.push(pace)
    } else {
      paces.clear()
    }
  }

  paces
}
