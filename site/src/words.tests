import ./rules/edition { Edition }
import ./rules/paper { press_length }
import ./rules/play { pass }
import ./rules/roll { Roll }
import ./rules/spinner { patch_angle }
import ./rules/web { Span }

// This paper's safe band is from 90% to 114.28%.
fn ready_shift(left: Size) -> Shift {
  Shift(20, [Roll { length: press_length + left }, Roll { length: 20_000 }])
}

// The cue's first word, once the roll has this pace. It gains 3 in a tick, so it may have 2 more.
fn cue_at(pace: Int) -> Text {
  var shift = ready_shift(40_000)
  shift.hold()
  while shift.spinner.pace < pace { _ = shift.tick() }
  cue(shift).cut(' ').0
}

test "the cue says to let go only at a speed that will hold" {
  expect [8997, 9000, 9747, 9750, 10_248, 10_251, 11_426, 11_429].map(pace => cue_at(pace))
    == ["Keep", "Nearly.", "Nearly.", "Let", "Let", "Running", "Running", "Too"]
}

// A bulge makes the patch's speeds differ from deal to deal, so some are just 102.5%.
test "the cue warns of a fast roll just when its patch is safe, and above 102.5%" {
  var paces = Set<Int>()
  for fat_side in 0..roll.full_turn by 100_000 {
    fresh = Roll { length: 20_000, bulge: 35, fat_side }
    var shift = Shift(20, [Roll { length: 50_000 }, fresh])
    shift.hold()
    while shift.signal() != :fast {
      pace = shift.spinner.patch_pace(fresh)
      paces.add(pace)
      expect (cue(shift) == "Running fast. Let go on the green, though it will smudge.")
        == (pace > 10_250)
      _ = shift.tick()
    }
  }

  expect paces.has(10_250) and paces.has(10_251)
}

// The join on the first fair green comes 852 ticks into a hold, which is 17.04 m. Half a second is
// 2 m more.
test "the cue says to hold while there's still time" {
  expect [23_041, 23_040, 19_041, 19_040, 17_041, 17_040].map(left => cue(ready_shift(left))) == [
    "Wait. What's left on the old roll will be wasted.",
    "Hold to spin up the fresh roll, or wait if you dare.",
    "Hold to spin up the fresh roll, or wait if you dare.",
    "Hold now!",
    "Hold now!",
    "Too late to be sure. Hold, and take any green.",
  ]
}

test "after a miss that was made to slow the roll, the cue doesn't say to speed it up" {
  var shift = ready_shift(60_000)
  shift.hold()
  while not (cue(shift).starts_with("Too fast!") and has_patch_just_passed(shift)) {
    _ = shift.tick()
  }

  shift.release()
  while shift.stage is :brushing(_) { _ = shift.tick() }
  expect cue(shift) == "Missed. Let the roll slow to 100%, then hold again."

  while shift.spinner.pace > full_pace { _ = shift.tick() }
  expect cue(shift) == "Missed. Wait. What's left on the old roll will be wasted."

  while cue(shift).starts_with("Missed. Wait.") { _ = shift.tick() }
  expect cue(shift) == "The brush missed the patch. Hold again."
}

fn has_patch_just_passed(shift: Shift) -> Bool {
  patch_angle <= shift.spinner.angle < 2 * patch_angle
}

// Works the button for one tick, just as the cue says to.
fn obey_cue(edit shift: Shift) {
  advice = cue(shift)
  if advice.starts_with("Hold") or advice.ends_with("Hold again.") { shift.hold() }
  if advice.contains("Let go") and shift.is_safe_to_release() { shift.release() }
  if advice.starts_with("Too fast!") and has_patch_just_passed(shift) { shift.release() }
}

// Up to eight seconds, by which time the motor is at its top speed.
type TicksHeld = Int where 0 <= it <= 1600

// The old roll is made long enough to leave time for putting things right.
test "whatever speed the fresh roll has been left at, obeying the cues makes a join that holds" (
  edition: Edition,
  seed: Int,
  is_creased: Bool,
  ticks_held: TicksHeld,
) {
  set_time_limit(120s)
  dealt = edition.deal(seed)
  length = press_length + (ticks_held + 1500) * dealt.stride
  creases: List<Span> = if is_creased { [Span { from: 0, to: length }] } else { [] }
  running = Roll { ..dealt.paper.rolls[0], length, creases }
  var shift = Shift(dealt.stride, [running, dealt.paper.rolls[1]])
  shift.hold()
  pass(edit shift, ticks_held)

  while shift.joins.is_empty() {
    expect not shift.is_over()
    obey_cue(edit shift)
    _ = shift.tick()
  }
}

test "a roll that's coasting with no miss behind it isn't said to have missed" {
  var shift = ready_shift(80_000)
  shift.hold()
  shift.release()
  pass(edit shift, 100)

  (pace, start) = each((3000, "Wait."), (12_000, "Let the roll slow to 100%"))
  shift.hold()
  while shift.spinner.pace < pace { _ = shift.tick() }
  shift.release_warily()
  expect shift.stage is :ready and cue(shift).starts_with(start)
}
