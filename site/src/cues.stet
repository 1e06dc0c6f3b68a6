// The line on the picture that says what the player should do now, or what has just happened.
import ./rules/flag
import ./rules/join { clean_slip }
import ./rules/shift { Shift }
import ./rules/spinner { full_pace, ticks_a_second }

// The cue says to wait until the flag is no farther than this from the core.
const comfortable_margin = 6000
const last_call_ticks = ticks_a_second / 2
const too_late_cue = "Too late to be sure. Hold, and take any green."

pub fn words_for(shift: Shift) -> Text {
  spec is_waiting = shift.stage is :ready and not shift.is_held

  // The last moment at which the flag is green never goes by without a call to hold.
  claim if is_waiting {
    (result == "Hold now!") == (is_flag_green(shift) and not is_flag_green(left_alone(shift, 100)))
  }

  claim if is_waiting and flag.foresee(shift) == :too_late {
    result == "Too late to be sure. Hold, and take any green."
  }

  // Short of that call, it never asks for a hold that would leave more than 6 m on the core.
  claim if is_waiting and result != "Hold now!" {
    result.ends_with("Wait. What's left on the old roll will be wasted.")
      == (flag.foresee(shift) is some(:join_here(stub)) and stub > 6000)
  }

  // When the button is lit, it says to let go, unless the flag has a fair green to wait for.
  claim if shift.is_held and shift.is_safe_to_release() {
    result.contains("Let go") or is_flag_green(shift)
  }

  match shift.stage {
    :ready => if shift.is_held { cue_while_held(shift) } else { cue_while_waiting(shift) }
    :brushing(_) => "The brush is down…"
    :settling(_, _) => "Stuck! Can the spring take it?"
    :loading(_) => "The join held. Here comes the next roll."
    :last_roll if shift.night is not none => "Over the allowance. This is the last roll."
    :last_roll => "That was the last join. Let it run!"
    :delivered | :clocked_off(_) => "The edition is out."
    :torn(_) => "The sheet has torn!"
    :ran_out => "The old roll has run out!"
  }
}

spec fn is_flag_green(shift: Shift) -> Bool { flag.foresee(shift) is some(:join_here(_)) }

spec fn left_alone(shift: Shift, ticks: Int) -> Shift {
  if ticks > 0 { flag.a_tick_later(left_alone(shift, ticks - 1)) } else { shift }
}

fn cue_while_waiting(shift: Shift) -> Str {
  // flag.stet and promise.stet go on from here to a fair green, and to a join that holds.
  claim if result == "Hold now!" { flag.foresee(shift) is some(:join_here(_)) }

  // These come before any advice that takes time, since there may be none to spare.
  forecast = flag.foresee(shift)
  if forecast == :too_late { return too_late_cue }
  if forecast is some(:join_here(_)) and is_last_call(shift) { return "Hold now!" }

  is_turning_from_miss = shift.has_missed and shift.spinner.pace > 0
  if forecast is some(:join_here(stub)) and stub > comfortable_margin {
    if is_turning_from_miss {
      return "Missed. Wait. What's left on the old roll will be wasted."
    }

    return "Wait. What's left on the old roll will be wasted."
  }

  // The motor only gains, so holding any sooner would soon take the roll past the green again.
  if patch_pace(shift) > full_pace {
    if is_turning_from_miss { return "Missed. Let the roll slow to 100%, then hold again." }
    return "Let the roll slow to 100%, then hold again."
  }

  if is_turning_from_miss { return "The brush missed the patch. Hold again." }
  if forecast is not some(:join_here(_)) { return too_late_cue }
  "Hold to spin up the fresh roll, or wait if you dare."
}

// Whether it will be too late to start in half a second.
fn is_last_call(take shift: Shift) -> Bool {
  spec start = shift
  for tick in 0..last_call_ticks {
    invariant identical(shift, left_alone(start, tick))

    shift = flag.a_tick_later(shift)
  }

  flag.foresee(shift) is not some(:join_here(_))
}

fn cue_while_held(shift: Shift) -> Str {
  match shift.signal() {
    some(:matched) if patch_pace(shift) < full_pace - clean_slip => if flag.foresee(shift)
        is some(:join_here(_)) {
      "Nearly. A join would hold now, but it would smudge pages."
    } else {
      "Running slow. Let go on the green, though it will smudge."
    }
    some(:matched) if patch_pace(shift) > full_pace + clean_slip =>
      "Running fast. Let go on the green, though it will smudge."
    some(:matched) => "Let go while the pink patch is in the green arc."
    some(:fast) => "Too fast! To slow down, let go just after the patch passes."
    else => "Keep holding. The fresh roll is still too slow."
  }
}

fn patch_pace(shift: Shift) -> Int {
  fresh = shift.paper.fresh_roll() else panic("a shift is ready only when it has a fresh roll")
  shift.spinner.patch_pace(fresh)
}
