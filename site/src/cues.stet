// The line on the picture that says what the player should do now, or what has just happened.
import ./rules/flag
import ./rules/join { clean_slip }
import ./rules/shift { Shift }
import ./rules/spinner { full_pace, ticks_a_second }

// The cue says to wait until the flag is no farther than this from the core.
const comfortable_margin = 6000
const last_call_ticks = ticks_a_second / 2

const take_any_green = "Too late to be sure. Hold, and take any green."

table Cue        | words: Str {
  // With the button up.
  too_late       | take_any_green
  hold_now       | "Hold now!"
  wait           | "Wait. What's left on the old roll will be wasted."
  let_it_slow    | "Let the roll slow to 100%, then hold again."
  no_fair_green  | take_any_green
  hold_or_wait   | "Hold to spin up the fresh roll, or wait if you dare."
  // With the button down.
  keep_holding   | "Keep holding. The fresh roll is still too slow."
  nearly         | "Nearly. A join would hold now, but it would smudge pages."
  let_go_slow    | "Running slow. Let go on the green, though it will smudge."
  let_go         | "Let go while the pink patch is in the green arc."
  let_go_fast    | "Running fast. Let go on the green, though it will smudge."
  too_fast       | "Too fast! To slow down, let go just after the patch passes."
  // With nothing for the player to do.
  brush_down     | "The brush is down…"
  stuck          | "Stuck! Can the spring take it?"
  join_held      | "The join held. Here comes the next roll."
  over_allowance | "Over the allowance. This is the last roll."
  let_it_run     | "That was the last join. Let it run!"
  edition_out    | "The edition is out."
  torn           | "The sheet has torn!"
  ran_out        | "The old roll has run out!"
}

// A miss changes how some advice is put, and never which advice is given.
table words_after_miss(chosen: Cue) -> Str {
  :wait                           => "Missed. Wait. What's left on the old roll will be wasted."
  :let_it_slow                    => "Missed. Let the roll slow to 100%, then hold again."
  :no_fair_green or :hold_or_wait => "The brush missed the patch. Hold again."
  else                            => chosen.words
}

pub fn words_for(shift: Shift) -> Str {
  // This carries the claims on `choose` through to what the page shows.
  claim result == choose(shift).words or result == words_after_miss(choose(shift))

  is_turning_from_miss = shift.has_missed and shift.spinner.pace > 0
  chosen = choose(shift)
  if is_turning_from_miss { words_after_miss(chosen) } else { chosen.words }
}

fn choose(shift: Shift) -> Cue {
  spec is_waiting = shift.stage is :ready and not shift.is_held

  // The last moment at which the flag is green never goes by without a call to hold.
  claim if is_waiting {
    (result == :hold_now) == (is_flag_green(shift) and not is_flag_green(left_alone(shift, 100)))
  }

  claim if is_waiting and flag.foresee(shift) == :too_late { result == :too_late }

  // Short of that call, it never asks for a hold that would leave more than 6 m on the core.
  claim if is_waiting and result != :hold_now {
    (result == :wait) == (flag.foresee(shift) is some(:join_here(stub)) and stub > 6000)
  }

  // When the button is lit, it says to let go, unless the flag has a fair green to wait for.
  claim if shift.is_held and shift.is_safe_to_release() {
    result is :let_go_slow | :let_go | :let_go_fast or is_flag_green(shift)
  }

  match shift.stage {
    :ready if shift.is_held => while_held(shift)
    :ready => while_waiting(shift)
    :brushing(_) => :brush_down
    :settling(_, _) => :stuck
    :loading(_) => :join_held
    :last_roll if shift.is_night() => :over_allowance
    :last_roll => :let_it_run
    :delivered | :clocked_off(_) => :edition_out
    :torn(_) => :torn
    :ran_out => :ran_out
  }
}

// The first arm that matches wins.
fn while_waiting(shift: Shift) -> Cue {
  match flag.foresee(shift) {
    // These come before any advice that takes time, since there may be none to spare.
    some(:too_late) => :too_late
    some(:join_here(_)) if is_last_call(shift) => :hold_now
    // Waiting saves paper, and gives a fast roll time to slow too.
    some(:join_here(stub)) if stub > comfortable_margin => :wait
    // The motor only gains, so a hold would soon take the roll past the green again.
    _ if patch_pace(shift) > full_pace => :let_it_slow
    some(:join_here(_)) => :hold_or_wait
    // The flag reads TOO FAST though the roll isn't over 100%. That happens when it has coasted to
    // just under that, and creases narrow the safe band so that a hold would soon leave it.
    else => :no_fair_green
  }
}

fn while_held(shift: Shift) -> Cue {
  match shift.signal() {
    some(:fast) => :too_fast
    some(:matched) if patch_pace(shift) > full_pace + clean_slip => :let_go_fast
    some(:matched) if patch_pace(shift) >= full_pace - clean_slip => :let_go
    // A slow green smudges, so it's worth passing up, but only if a fair one is coming.
    some(:matched) if flag.foresee(shift) is some(:join_here(_)) => :nearly
    some(:matched) => :let_go_slow
    else => :keep_holding
  }
}

// Whether it will be too late to start in half a second.
fn is_last_call(take shift: Shift) -> Bool {
  claim result == not is_flag_green(left_alone(old shift, 100))

  spec start = shift
  for tick in 0..last_call_ticks {
    invariant identical(shift, left_alone(start, tick))

    shift = flag.a_tick_later(shift)
  }

  flag.foresee(shift) is not some(:join_here(_))
}

fn patch_pace(shift: Shift) -> Int {
  fresh = shift.paper.fresh_roll() else panic("a shift is ready only when it has a fresh roll")
  shift.spinner.patch_pace(fresh)
}

spec fn is_flag_green(shift: Shift) -> Bool { flag.foresee(shift) is some(:join_here(_)) }

spec fn left_alone(shift: Shift, ticks: Int) -> Shift {
  if ticks > 0 { flag.a_tick_later(left_alone(shift, ticks - 1)) } else { shift }
}
