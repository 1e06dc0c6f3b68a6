// A press operator who needs no flag, since he knows how long the motor takes. He works the press
// behind the menu, and the tests use him to show that every edition can be printed.
import ./join { clean_slip }
import ./roll { Roll, girth }
import ./shift { Shift }
import ./spinner { full_pace }

// Works the button for one tick. He aims to be up to speed with `margin` millimeters to spare.
pub fn work(edit shift: Shift, margin: Int) {
  fresh = shift.paper.fresh_roll() else return
  if shift.stage is not :ready { return }
  if not shift.is_held {
    if left_at_match(shift) <= margin { shift.hold() }
  } else if should_release(shift, fresh) {
    shift.release()
  }
}

// What the old roll would have left when the fresh one is up to speed, if the button were held from
// now on. It's negative if that would be too late.
pub fn left_at_match(shift: Shift) -> Int {
  shift.paper.left - shift.spinner.ticks_to_match() * shift.stride
}

fn should_release(shift: Shift, fresh: Roll) -> Bool {
  pace = shift.spinner.patch_pace(fresh)
  is_last_chance = shift.paper.left < girth
  shift.is_safe_to_release() and (pace >= full_pace - clean_slip or is_last_chance)
}

pub fn work_to_end(edit shift: Shift, margin: Int) {
  while not shift.is_over() {
    work(edit shift, margin)
    _ = shift.tick()
  }
}
