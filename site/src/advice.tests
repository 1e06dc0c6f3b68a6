// A player who does as the page advises gets a join. These find the fair greens for themselves, by
// holding the button until the old roll runs out and watching its light.
import ./rules/edition { Edition }
import ./rules/shift { Shift }
import ./words { cue }

// It's lit from the first of these ticks until just before the second.
data Green { from: Int, to: Int }

// Each time that the button would be lit for a quarter of a second on end, with the patch at 97.5%
// or faster, if it were held from now on.
fn fair_greens(take shift: Shift) -> List<Green> {
  fresh = copy shift.paper.fresh_roll() else return []
  var greens = List<Green>(), from = 0, now = 0
  shift.hold()
  loop {
    if not shift.is_safe_to_release() or shift.spinner.patch_pace(fresh) < 9750 {
      if now - from >= 50 { greens.push(Green { from, to: now }) }
      from = now + 1
    }

    if not shift.is_armed() { return greens }
    _ = shift.tick()
    now += 1
  }
}

fn pass(edit shift: Shift, ticks: Int) {
  for _ in 0..ticks { _ = shift.tick() }
}

// Stops at the first tick with this cue. It has to last 32 ticks, since this looks that far ahead.
fn wait_for_cue(edit shift: Shift, wanted: Str) {
  for stride in [32, 16, 8, 4, 2, 1] {
    loop {
      expect not shift.is_over()
      var later = copy shift
      pass(edit later, stride)
      if cue(later) == wanted { break }
      shift = later
    }
  }

  pass(edit shift, 1)
}

fn join_on_first_fair_green(edit shift: Shift) {
  green = fair_greens(shift).first() else panic("no fair green comes")
  held_before = shift.joins.size
  shift.hold()
  pass(edit shift, green.from)
  shift.release()
  while shift.stage is :brushing(_) | :settling(_, _) { _ = shift.tick() }
  expect shift.joins.size == held_before + 1
}

// Starts each hold this many ticks after "Hold now!" appears.
fn expect_delivered(edition: Edition, seed: Int, delay: Int) {
  var shift = edition.deal(seed)
  for _ in 0..edition.joins {
    wait_for_cue(edit shift, "Hold now!")
    pass(edit shift, delay)
    expect cue(shift) == "Hold now!"
    join_on_first_fair_green(edit shift)
  }

  while not shift.is_over() { _ = shift.tick() }
  expect shift.stage is :delivered
}

test "holding just as the cue says to delivers a Thursday" { expect_delivered(:thursday, 1, 0) }

type HalfSecond = Int where 0 <= it < 100

test "any deal is delivered by holding at the first moment of the cue, the last, or any between" (
  edition: Edition,
  seed: Int,
  between: HalfSecond,
) {
  set_time_limit(120s)
  for delay in [0, 99, between] { expect_delivered(edition, seed, delay) }
}

test "the last call ends just when no fair green would come, at every change of roll" (
  edition: Edition,
  seed: Int,
) {
  set_time_limit(120s)
  var shift = edition.deal(seed)
  for _ in 0..edition.joins {
    wait_for_cue(edit shift, "Hold now!")
    var too_late = copy shift
    pass(edit too_late, 100)
    expect cue(too_late) == "Too late to be sure. Hold, and take any green."
    expect fair_greens(too_late).is_empty()
    join_on_first_fair_green(edit shift)
  }
}
