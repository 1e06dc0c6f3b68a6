// The promise that a player leans on most, played out in full so that it can be proved.
import ./dancer { settling_ticks }
import ./shift { Shift }
import ./spinner { brush_ticks }

// Letting go on the green makes a join that holds, whatever is done with the button afterward.
// `presses` says whether it's down in each of the ticks that follow.
pub fn holds_after_letting_go(take shift: Shift, presses: [Bool]) -> Bool {
  require shift.is_held and shift.is_on_the_green()
  require presses.size >= brush_ticks + settling_ticks
  claim result

  held_before = shift.joins.size
  shift.release()
  for tick, is_down in presses {
    invariant shift.is_sure_to_hold_within(brush_ticks + settling_ticks - tick)

    if is_down { shift.hold() } else { shift.release() }
    if shift.tick() == :held { return shift.joins.size == held_before + 1 }
  }

  false
}
