// A press operator who needs no flag, since he knows how long the motor takes. He works the press
// behind the menu, and the tests use him to show that every edition can be printed.
import ./join { clean_slip }
import ./roll { Roll, girth }
import ./shift { Shift }
import ./spinner { full_pace }

// Works the button for one tick. He aims to be up to speed with `margin` millimeters to spare.
pub fn work(edit shift: Shift, margin: Int) {
  fresh = shift.paper.fresh_roll() else return
  if shift.stage is not :ready { return }
  if not shift.is_held {
    if shift.left_at_match() <= margin { shift.hold() }
  } else if should_release(shift, fresh) {
    shift.release()
  }
}

fn should_release(shift: Shift, fresh: Roll) -> Bool {
  pace = shift.spinner.patch_pace(fresh)
  is_last_chance = shift.paper.left < girth
  shift.is_safe_to_release() and (pace >= full_pace - clean_slip or is_last_chance)
}

pub fn work_to_end(edit shift: Shift, margin: Int) {
  while not shift.is_over() {
    work(edit shift, margin)
    _ = shift.tick()
  }
}
