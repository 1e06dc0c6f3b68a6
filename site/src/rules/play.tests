// Ways for a test to play a shift by the rules alone. ../helpers.tests has those for the page.
import ./edition { Edition }
import ./shift { Shift }

// The editions that have a fixed number of joins.
pub type Weekday = Edition where it != :sunday

pub fn pass(edit shift: Shift, ticks: Int) {
  for _ in 0..ticks { _ = shift.tick() }
}

pub fn pass_to_end(edit shift: Shift) {
  while not shift.is_over() { _ = shift.tick() }
}
