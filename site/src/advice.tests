// A player who does as the page advises gets a join.
import random
import ./rules/edition { Edition }
import ./rules/flag
import ./rules/play { Weekday, fair_greens, join_on_first_fair_green, pass, pass_to_end }
import ./rules/shift { Shift }
import ./words { cue }

// Stops at the first tick with this cue. It has to last 32 ticks, since this looks that far ahead.
fn pass_until_cue(edit shift: Shift, wanted: Str) {
  for stride in [32, 16, 8, 4, 2, 1] {
    loop {
      expect not shift.is_over()
      var later = copy shift
      pass(edit later, stride)
      if cue(later) == wanted { break }
      shift = later
    }
  }

  pass(edit shift, 1)
}

// Starts each hold this many ticks after "Hold now!" appears.
fn expect_delivered(edition: Edition, seed: Int, delay: Int) {
  var shift = edition.deal(seed)
  for _ in 0..edition.joins {
    pass_until_cue(edit shift, "Hold now!")
    pass(edit shift, delay)
    expect cue(shift) == "Hold now!"
    join_on_first_fair_green(edit shift)
  }

  pass_to_end(edit shift)
  expect shift.stage is :delivered
}

test "holding just as the cue says to delivers a Thursday" { expect_delivered(:thursday, 1, 0) }

type HalfSecond = Int where 0 <= it < 100

test "any deal is delivered by holding at the first moment of the cue, the last, or any between" (
  edition: Weekday,
  seed: Int,
  between: HalfSecond,
) {
  set_time_limit(120s)
  for delay in [0, 99, between] { expect_delivered(edition, seed, delay) }
}

test "the last call ends just when no fair green would come, at every change of roll" (
  edition: Weekday,
  seed: Int,
) {
  set_time_limit(120s)
  var shift = edition.deal(seed)
  for _ in 0..edition.joins {
    pass_until_cue(edit shift, "Hold now!")
    var too_late = copy shift
    pass(edit too_late, 100)
    expect cue(too_late) == "Too late to be sure. Hold, and take any green."
    expect fair_greens(too_late).is_empty()
    join_on_first_fair_green(edit shift)
  }
}

// A click in the first half second of a restart leaves the roll coasting, at any point in a shift.
fn expect_last_call_while_coasting(edition: Edition, seed: Int) {
  var shift = edition.deal(seed), rng = random.new(seed)
  pass(edit shift, rng.below(700))
  shift.hold()
  pass(edit shift, rng.below(100))
  shift.release_warily()
  pass_until_cue(edit shift, "Hold now!")
  var cues = List<Text>(), works = List<Bool>()
  for tick in 0..210 {
    if tick < 110 { cues.push(cue(shift)) }
    works.push(not fair_greens(shift).is_empty())
    pass(edit shift, 1)
  }

  for tick, said in cues {
    expect (said == "Hold now!") == (works[tick] and not works[tick + 100])
    expect said.starts_with("Too late") == not works[tick]
  }
}

test "the last call is as true of a roll that a click has set turning" (
  edition: Edition,
  seed: Int,
) {
  set_time_limit(120s)
  expect_last_call_while_coasting(edition, seed)
}

test "that's so when it comes with the flag still more than 6 m from the core" {
  expect_last_call_while_coasting(:friday, 6)
}

// A green that would last a quarter of a second to the very tick is fair, then not, and then fair.
test "that's so when starting works again just after it has stopped working" {
  expect_last_call_while_coasting(:friday, -82_387_024_704)
}

// Leaves the button up and the fresh roll coasting, from any speed and at any point on the old
// roll.
fn coasting(edition: Edition, seed: Int, is_miss: Bool) -> Shift {
  var rng = random.new(seed)
  loop {
    var shift = edition.deal(seed)
    ticks = rng.below(shift.paper.left / shift.stride)
    held = rng.below(ticks + 1)
    pass(edit shift, ticks - held)
    shift.hold()
    pass(edit shift, held)
    if is_miss { shift.release() } else { shift.release_warily() }
    while shift.stage is :brushing(_) { _ = shift.tick() }
    if shift.stage is :ready { return shift }
  }
}

// The shift at every tenth of a second until the old roll runs out, if it's left alone.
fn moments(take shift: Shift) -> List<Shift> {
  var found = List<Shift>()
  while not shift.is_over() {
    found.push(shift)
    pass(edit shift, 20)
  }

  found
}

test "at any speed, and after a miss too, the cue calls the last half second in which a hold works" (
  edition: Edition,
  seed: Int,
  is_miss: Bool,
) {
  set_time_limit(120s)
  shifts = moments(coasting(edition, seed, is_miss))
  works = shifts.map(shift => not fair_greens(shift).is_empty())
  for now, shift in shifts {
    said = cue(shift)
    expect (said == "Hold now!") == (works[now] and works.get(now + 5) != true)
    if flag.foresee(shift) == :too_late {
      expect said == "Too late to be sure. Hold, and take any green."
    }
  }
}

// What a hold from now would leave on the core, if it has a fair green to join on.
fn stub_if_held(take shift: Shift) -> Int? {
  if fair_greens(shift).is_empty() { return none }
  join_on_first_fair_green(edit shift)
  shift.joins[0].stub
}

test "until the last call, the cue says to wait just while a hold would waste more than 6 m" (
  edition: Edition,
  seed: Int,
  is_miss: Bool,
) {
  set_time_limit(120s)
  for shift in moments(coasting(edition, seed, is_miss)) {
    said = cue(shift)
    if said == "Hold now!" or flag.foresee(shift) == :too_late { continue }

    stub = stub_if_held(shift)
    is_early = stub is some(length) and length > 6000
    is_fast = shift.spinner.patch_pace(shift.paper.rolls[1]) > 10_000
    expect said == match (is_early, is_fast, is_miss and shift.spinner.pace > 0) {
      (true, _, true) => "Missed. Wait. What's left on the old roll will be wasted."
      (true, _, false) => "Wait. What's left on the old roll will be wasted."
      (_, true, true) => "Missed. Let the roll slow to 100%, then hold again."
      (_, true, false) => "Let the roll slow to 100%, then hold again."
      (_, _, true) => "The brush missed the patch. Hold again."
      _ if stub is none => "Too late to be sure. Hold, and take any green."
      _ => "Hold to spin up the fresh roll, or wait if you dare."
    }
  }
}

test "however late a hold starts, a slow green is passed up just when a fair one is coming" (
  edition: Edition,
  seed: Int,
) {
  set_time_limit(120s)
  var shift = edition.deal(seed), rng = random.new(seed)
  pass(edit shift, shift.paper.left / shift.stride - rng.between(500, 1100))
  shift.hold()
  for held in moments(shift) {
    if held.signal() != :matched { continue }
    if held.spinner.patch_pace(held.paper.rolls[1]) >= 9750 {
      expect cue(held).contains("Let go")
    } else if fair_greens(held).is_empty() {
      expect cue(held) == "Running slow. Let go on the green, though it will smudge."
    } else {
      expect cue(held) == "Nearly. A join would hold now, but it would smudge pages."
    }
  }
}

// Stops at the first tick at which the flag is no farther than this from the core.
fn pass_until_flag(edit shift: Shift, stub: Int) {
  while shift.stage is :loading(_) { _ = shift.tick() }
  for stride in [64, 8, 1] {
    loop {
      var later = copy shift
      pass(edit later, stride)
      some(:join_here(at_flag)) = flag.foresee(later) else break
      if at_flag <= stub { break }
      shift = later
    }
  }

  pass(edit shift, 1)
}

// From the fourteenth change of roll on, the speed and the paper are those of the thirteenth.
fn expect_night_is_fair(seed: Int, between: HalfSecond) {
  var shift = Shift.of_night(seed)
  for _ in 0..14 {
    var called = copy shift
    pass_until_cue(edit called, "Hold now!")
    for delay in [0, 99, between] {
      var obeyed = copy called
      pass(edit obeyed, delay)
      expect cue(obeyed) == "Hold now!"
      join_on_first_fair_green(edit obeyed)
    }

    pass(edit called, 100)
    expect cue(called).starts_with("Too late") and fair_greens(called).is_empty()

    pass_until_flag(edit shift, 450)
    join_on_first_fair_green(edit shift)
    expect 400 <= shift.joins[shift.joins.size - 1].stub <= 450
  }
}

test "at every change of a night's rolls, the flag nears the core and the last call can be obeyed" (
  seed: Int,
  between: HalfSecond,
) {
  set_time_limit(120s)
  expect_night_is_fair(seed, between)
}

// As they're first dealt, these nights' ninth rolls have no fair green on the eighth's creases, or
// a later one than on its smooth paper.
test "that's so where Thursday's creases meet Friday's lopsided roll" {
  set_time_limit(120s)
  expect_night_is_fair(each(46, 71, 120, 138, 252, 257), 50)
}
