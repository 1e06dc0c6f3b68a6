// Ways for a test to play a shift by the rules alone. ../helpers.tests has those for the page.
import ./shift { Shift }

pub fn pass(edit shift: Shift, ticks: Int) {
  for _ in 0..ticks { _ = shift.tick() }
}

pub fn pass_to_end(edit shift: Shift) {
  while not shift.is_over() { _ = shift.tick() }
}

// It's lit from the first of these ticks until just before the second.
pub data Green { from: Int, to: Int }

// Each time that the button would be lit for a quarter of a second on end, with the patch at 97.5%
// or faster, if it were held from now on. It checks the flag and the cues, so it shares no code
// with them.
pub fn fair_greens(take shift: Shift) -> List<Green> {
  fresh = copy shift.paper.fresh_roll() else return []
  var greens = List<Green>(), from = 0, now = 0
  shift.hold()
  loop {
    if not shift.is_safe_to_release() or shift.spinner.patch_pace(fresh) < 9750 {
      if now - from >= 50 { greens.push(Green { from, to: now }) }
      from = now + 1
    }

    if not shift.is_armed() { return greens }
    _ = shift.tick()
    now += 1
  }
}

pub fn join_on_first_fair_green(edit shift: Shift) {
  green = fair_greens(shift).first() else panic("no fair green comes")
  held_before = shift.joins.size
  shift.hold()
  pass(edit shift, green.from)
  shift.release()
  while shift.stage is :brushing(_) | :settling(_, _) { _ = shift.tick() }
  expect shift.joins.size == held_before + 1
}
