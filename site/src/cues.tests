// A player who does as the cues say gets a join.
import random
import test_tabs { becomes_true, wait }
import ./helpers {
  Reader, account, cue, drawn_flag, join_at_once, lettered_at, open_game, standing, start_edition,
  start_night, wait_exactly, wait_for_cue, wait_for_green,
}
import ./picture/ink { Lettering }
import ./rules/edition { Edition }
import ./rules/paper { press_length }
import ./rules/play { fair_greens, join_on_first_fair_green, pass, pass_to_end }
import ./rules/roll { Roll }
import ./rules/spinner { patch_angle }
import ./rules/web { Span }
import ./rules/weekday { Weekday }

// The claims say which cue is chosen, and these two say what each cue shows.
test "each cue has its words" {
  expect Cue.all.map(chosen => "{chosen.name}: {chosen.words}") == [
    "too_late: Too late to be sure. Hold, and take any green.",
    "hold_now: Hold now!",
    "wait: Wait. What's left on the old roll will be wasted.",
    "let_it_slow: Let the roll slow to 100%, then hold again.",
    "no_fair_green: Too late to be sure. Hold, and take any green.",
    "hold_or_wait: Hold to spin up the fresh roll, or wait if you dare.",
    "keep_holding: Keep holding. The fresh roll is still too slow.",
    "nearly: Nearly. A join would hold now, but it would smudge pages.",
    "let_go_slow: Running slow. Let go on the green, though it will smudge.",
    "let_go: Let go while the pink patch is in the green arc.",
    "let_go_fast: Running fast. Let go on the green, though it will smudge.",
    "too_fast: Too fast! To slow down, let go just after the patch passes.",
    "brush_down: The brush is down…",
    "stuck: Stuck! Can the spring take it?",
    "join_held: The join held. Here comes the next roll.",
    "over_allowance: Over the allowance. This is the last roll.",
    "let_it_run: That was the last join. Let it run!",
    "edition_out: The edition is out.",
    "torn: The sheet has torn!",
    "ran_out: The old roll has run out!",
  ]
}

test "a miss changes the words of four cues, and of no other" {
  changed = Cue.all.filter(chosen => words_after_miss(chosen) != chosen.words)
  expect changed.map(chosen => "{chosen.name}: {words_after_miss(chosen)}") == [
    "wait: Missed. Wait. What's left on the old roll will be wasted.",
    "let_it_slow: Missed. Let the roll slow to 100%, then hold again.",
    "no_fair_green: The brush missed the patch. Hold again.",
    "hold_or_wait: The brush missed the patch. Hold again.",
  ]
}

// On rolls that are made for the purpose.

// This paper's safe band is from 90% to 114.28%.
fn ready_shift(left: Size) -> Shift {
  Shift(20, [Roll { length: press_length + left }, Roll { length: 20_000 }])
}

// The cue's first word, once the roll has this pace. It gains 3 in a tick, so it may have 2 more.
fn cue_at(pace: Int) -> Text {
  var shift = ready_shift(40_000)
  shift.hold()
  while shift.spinner.pace < pace { _ = shift.tick() }
  words_for(shift).cut(' ').0
}

test "the cue says to let go only at a speed that will hold" {
  expect [8997, 9000, 9747, 9750, 10_248, 10_251, 11_426, 11_429].map(pace => cue_at(pace))
    == ["Keep", "Nearly.", "Nearly.", "Let", "Let", "Running", "Running", "Too"]
}

// A bulge makes the patch's speeds differ from deal to deal, so some are just 102.5%.
test "the cue warns of a fast roll just when its patch is safe, and above 102.5%" {
  var paces = Set<Int>()
  for fat_side in 0..roll.full_turn by 100_000 {
    fresh = Roll { length: 20_000, bulge: 35, fat_side }
    var shift = Shift(20, [Roll { length: 50_000 }, fresh])
    shift.hold()
    while shift.signal() != :fast {
      pace = shift.spinner.patch_pace(fresh)
      paces.add(pace)
      expect (words_for(shift) == "Running fast. Let go on the green, though it will smudge.")
        == (pace > 10_250)
      _ = shift.tick()
    }
  }

  expect paces.has(10_250) and paces.has(10_251)
}

// The join on the first fair green comes 852 ticks into a hold, which is 17.04 m. Half a second is
// 2 m more.
test "the cue says to hold while there's still time" {
  expect [23_041, 23_040, 19_041, 19_040, 17_041, 17_040].map(left => words_for(ready_shift(left)))
    == [
      "Wait. What's left on the old roll will be wasted.",
      "Hold to spin up the fresh roll, or wait if you dare.",
      "Hold to spin up the fresh roll, or wait if you dare.",
      "Hold now!",
      "Hold now!",
      "Too late to be sure. Hold, and take any green.",
    ]
}

test "after a miss that was made to slow the roll, the cue doesn't say to speed it up" {
  var shift = ready_shift(60_000)
  shift.hold()
  while not (words_for(shift).starts_with("Too fast!") and has_patch_just_passed(shift)) {
    _ = shift.tick()
  }

  shift.release()
  while shift.stage is :brushing(_) { _ = shift.tick() }
  expect words_for(shift) == "Missed. Let the roll slow to 100%, then hold again."

  while shift.spinner.pace > full_pace { _ = shift.tick() }
  expect words_for(shift) == "Missed. Wait. What's left on the old roll will be wasted."

  while words_for(shift).starts_with("Missed. Wait.") { _ = shift.tick() }
  expect words_for(shift) == "The brush missed the patch. Hold again."
}

fn has_patch_just_passed(shift: Shift) -> Bool {
  patch_angle <= shift.spinner.angle < 2 * patch_angle
}

// Works the button for one tick, just as the cue says to.
fn obey_cue(edit shift: Shift) {
  advice = words_for(shift)
  if advice.starts_with("Hold") or advice.ends_with("Hold again.") { shift.hold() }
  if advice.contains("Let go") and shift.is_safe_to_release() { shift.release() }
  if advice.starts_with("Too fast!") and has_patch_just_passed(shift) { shift.release() }
}

// Up to eight seconds, by which time the motor is at its top speed.
type TicksHeld = Int where 0 <= it <= 1600

// The old roll is made long enough to leave time for putting things right.
test "whatever speed the fresh roll has been left at, obeying the cues makes a join that holds" (
  edition: Edition,
  seed: Int,
  is_creased: Bool,
  ticks_held: TicksHeld,
) {
  set_time_limit(120s)
  dealt = edition.deal(seed)
  length = press_length + (ticks_held + 1500) * dealt.stride
  creases: List<Span> = if is_creased { [Span { from: 0, to: length }] } else { [] }
  running = Roll { ..dealt.paper.rolls[0], length, creases }
  var shift = Shift(dealt.stride, [running, dealt.paper.rolls[1]])
  shift.hold()
  pass(edit shift, ticks_held)

  while shift.joins.is_empty() {
    expect not shift.is_over()
    obey_cue(edit shift)
    _ = shift.tick()
  }
}

test "a roll that's coasting with no miss behind it isn't said to have missed" {
  var shift = ready_shift(80_000)
  shift.hold()
  shift.release()
  pass(edit shift, 100)

  (pace, start) = each((3000, "Wait."), (12_000, "Let the roll slow to 100%"))
  shift.hold()
  while shift.spinner.pace < pace { _ = shift.tick() }
  shift.release_warily()
  expect shift.stage is :ready and words_for(shift).starts_with(start)
}

// On the editions' own deals.

// Stops at the first tick with this cue. It has to last 32 ticks, since this looks that far ahead.
fn pass_until_cue(edit shift: Shift, wanted: Str) {
  for stride in [32, 16, 8, 4, 2, 1] {
    loop {
      expect not shift.is_over()
      var later = copy shift
      pass(edit later, stride)
      if words_for(later) == wanted { break }
      shift = later
    }
  }

  pass(edit shift, 1)
}

// Starts each hold this many ticks after "Hold now!" appears.
fn expect_delivered(day: Weekday, seed: Int, delay: Int) {
  var shift = day.deal(seed)
  for _ in 0..day.joins {
    pass_until_cue(edit shift, "Hold now!")
    pass(edit shift, delay)
    expect words_for(shift) == "Hold now!"
    join_on_first_fair_green(edit shift)
  }

  pass_to_end(edit shift)
  expect shift.stage is :delivered
}

test "holding just as the cue says to delivers a Thursday" { expect_delivered(:thursday, 1, 0) }

type HalfSecond = Int where 0 <= it < 100

test "any deal is delivered by holding at the first moment of the cue, the last, or any between" (
  day: Weekday,
  seed: Int,
  between: HalfSecond,
) {
  set_time_limit(120s)
  for delay in [0, 99, between] { expect_delivered(day, seed, delay) }
}

test "the last call ends just when no fair green would come, at every change of roll" (
  day: Weekday,
  seed: Int,
) {
  set_time_limit(120s)
  var shift = day.deal(seed)
  for _ in 0..day.joins {
    pass_until_cue(edit shift, "Hold now!")
    var too_late = copy shift
    pass(edit too_late, 100)
    expect words_for(too_late) == "Too late to be sure. Hold, and take any green."
    expect fair_greens(too_late).is_empty()
    join_on_first_fair_green(edit shift)
  }
}

// A click in the first half second of a restart leaves the roll coasting, at any point in a shift.
fn expect_last_call_while_coasting(edition: Edition, seed: Int) {
  var shift = edition.deal(seed), rng = random.new(seed)
  pass(edit shift, rng.below(700))
  shift.hold()
  pass(edit shift, rng.below(100))
  shift.release_warily()
  pass_until_cue(edit shift, "Hold now!")
  var cues = List<Text>(), works = List<Bool>()
  for tick in 0..210 {
    if tick < 110 { cues.push(words_for(shift)) }
    works.push(not fair_greens(shift).is_empty())
    pass(edit shift, 1)
  }

  for tick, said in cues {
    expect (said == "Hold now!") == (works[tick] and not works[tick + 100])
    expect said.starts_with("Too late") == not works[tick]
  }
}

test "the last call is true of a roll that a click has set turning" (edition: Edition, seed: Int) {
  set_time_limit(120s)
  expect_last_call_while_coasting(edition, seed)
}

test "the last call is made even with the flag still more than 6 m from the core" {
  expect_last_call_while_coasting(:friday, 6)
}

// A green that would last a quarter of a second to the very tick is fair, then not, and then fair.
test "the last call is true when starting works again just after it has stopped working" {
  expect_last_call_while_coasting(:friday, -82_387_024_704)
}

// Leaves the button up and the fresh roll coasting, from any speed and at any point on the old
// roll.
fn coasting(edition: Edition, seed: Int, is_miss: Bool) -> Shift {
  var rng = random.new(seed)
  loop {
    var shift = edition.deal(seed)
    ticks = rng.below(shift.paper.left / shift.stride)
    held = rng.below(ticks + 1)
    pass(edit shift, ticks - held)
    shift.hold()
    pass(edit shift, held)
    if is_miss { shift.release() } else { shift.release_warily() }
    while shift.stage is :brushing(_) { _ = shift.tick() }
    if shift.stage is :ready { return shift }
  }
}

// The shift at every tenth of a second until the old roll runs out, if it's left alone.
fn moments(take shift: Shift) -> List<Shift> {
  var found = List<Shift>()
  while not shift.is_over() {
    found.push(shift)
    pass(edit shift, 20)
  }

  found
}

test "at any speed, and after a miss too, the cue calls the last half second in which a hold works" (
  edition: Edition,
  seed: Int,
  is_miss: Bool,
) {
  set_time_limit(120s)
  shifts = moments(coasting(edition, seed, is_miss))
  works = shifts.map(shift => not fair_greens(shift).is_empty())
  for now, shift in shifts {
    said = words_for(shift)
    expect (said == "Hold now!") == (works[now] and works.get(now + 5) != true)
    if flag.foresee(shift) == :too_late {
      expect said == "Too late to be sure. Hold, and take any green."
    }
  }
}

// What a hold from now would leave on the core, if it has a fair green to join on.
fn stub_if_held(take shift: Shift) -> Int? {
  if fair_greens(shift).is_empty() { return none }
  join_on_first_fair_green(edit shift)
  shift.joins[0].stub
}

test "until the last call, the cue says to wait just while a hold would waste more than 6 m" (
  edition: Edition,
  seed: Int,
  is_miss: Bool,
) {
  set_time_limit(120s)
  for shift in moments(coasting(edition, seed, is_miss)) {
    said = words_for(shift)
    if said == "Hold now!" or flag.foresee(shift) == :too_late { continue }

    stub = stub_if_held(shift)
    is_early = stub is some(length) and length > 6000
    is_fast = shift.spinner.patch_pace(shift.paper.rolls[1]) > 10_000
    expect said == match (is_early, is_fast, is_miss and shift.spinner.pace > 0) {
      (true, _, true) => "Missed. Wait. What's left on the old roll will be wasted."
      (true, _, false) => "Wait. What's left on the old roll will be wasted."
      (_, true, true) => "Missed. Let the roll slow to 100%, then hold again."
      (_, true, false) => "Let the roll slow to 100%, then hold again."
      (_, _, true) => "The brush missed the patch. Hold again."
      _ if stub is none => "Too late to be sure. Hold, and take any green."
      _ => "Hold to spin up the fresh roll, or wait if you dare."
    }
  }
}

test "it's too late to be sure under TOO FAST, once the roll has coasted to just under 100%" {
  shift = moments(coasting(:saturday, 316, false))[11]
  expect flag.foresee(shift) == :too_fast and patch_pace(shift) == 9910
  expect words_for(shift) == "Too late to be sure. Hold, and take any green."
  expect fair_greens(shift).is_empty()
}

test "however late a hold starts, a slow green is passed up just when a fair one is coming" (
  edition: Edition,
  seed: Int,
) {
  set_time_limit(120s)
  var shift = edition.deal(seed), rng = random.new(seed)
  pass(edit shift, shift.paper.left / shift.stride - rng.between(500, 1100))
  shift.hold()
  for held in moments(shift) {
    if held.signal() != :matched { continue }
    if held.spinner.patch_pace(held.paper.rolls[1]) >= 9750 {
      expect words_for(held).contains("Let go")
    } else if fair_greens(held).is_empty() {
      expect words_for(held) == "Running slow. Let go on the green, though it will smudge."
    } else {
      expect words_for(held) == "Nearly. A join would hold now, but it would smudge pages."
    }
  }
}

// Stops at the first tick at which the flag is no farther than this from the core.
fn pass_until_flag(edit shift: Shift, stub: Int) {
  while shift.stage is :loading(_) { _ = shift.tick() }
  for stride in [64, 8, 1] {
    loop {
      var later = copy shift
      pass(edit later, stride)
      some(:join_here(at_flag)) = flag.foresee(later) else break
      if at_flag <= stub { break }
      shift = later
    }
  }

  pass(edit shift, 1)
}

// From the fourteenth change of roll on, the speed and the paper are those of the thirteenth.
fn expect_night_is_fair(seed: Int, between: HalfSecond) {
  var shift = Shift.of_night(seed)
  for _ in 0..14 {
    var called = copy shift
    pass_until_cue(edit called, "Hold now!")
    for delay in [0, 99, between] {
      var obeyed = copy called
      pass(edit obeyed, delay)
      expect words_for(obeyed) == "Hold now!"
      join_on_first_fair_green(edit obeyed)
    }

    pass(edit called, 100)
    expect words_for(called).starts_with("Too late") and fair_greens(called).is_empty()

    pass_until_flag(edit shift, 450)
    join_on_first_fair_green(edit shift)
    expect 400 <= shift.joins[shift.joins.size - 1].stub <= 450
  }
}

test "at every change of a night's rolls, the flag nears the core and the last call can be obeyed" (
  seed: Int,
  between: HalfSecond,
) {
  set_time_limit(120s)
  expect_night_is_fair(seed, between)
}

// As they're first dealt, these nights' ninth rolls have no fair green on the eighth's creases, or
// a later one than on its smooth paper.
test "the last call can be obeyed where Thursday's creases meet Friday's lopsided roll" {
  set_time_limit(120s)
  expect_night_is_fair(each(46, 71, 120, 138, 252, 257), 50)
}

// On the page.

test "after a miss near the core, the cue calls the last chance though the roll is fast"
    with test_tabs, Lettering = Reader {} {
  set_time_limit(120s)
  tab = start_edition(open_game(), "Parish Gazette")
  wait(2600ms)
  tab.key_down("space")
  wait(6s)
  tab.key_up("space")
  wait_exactly(tab, 440)
  expect drawn_flag().0 == "JOIN HERE" and lettered_at(368.0, 166.0) == "112%"
  expect cue(tab) == "Hold now!"

  tab.key_down("space")
  wait_for_green(tab)
  tab.key_up("space")
  wait_for_cue(tab, "The join held.")
}

test "after a stray tap early in a night, the cue says to wait, and the next roll is fetched"
    with test_tabs, Lettering = Reader {} {
  set_time_limit(120s)
  tab = start_night()
  wait(1s)
  tab.key_down("space")
  wait(100ms)
  tab.key_up("space")
  wait(500ms)
  expect cue(tab) == "Missed. Wait. What's left on the old roll will be wasted."
  expect becomes_true(15s, () => not cue(tab).contains("Wait."))
  expect cue(tab).starts_with("Hold")

  join_at_once(tab)
  wait_for_cue(tab, "The join held.")
  stamp = Lettering.write.calls.last_where(call => call.args.text.ends_with("left on the core"))
  expect stamp?.args.text == "5.7 m left on the core"
  expect standing(tab)[4] == "Waste" and account(tab, ".desk")[3] == "150.0 m"
}

test "after a late start, the cue says to take the only green, and the join holds"
    with test_tabs, Lettering = Reader {} {
  set_time_limit(120s)
  tab = start_edition(open_game(), "Parish Gazette")
  wait_for_cue(tab, "Too late to be sure.")
  wait(300ms)
  tab.key_down("space")
  wait_for_green(tab)
  expect drawn_flag().0 == "TOO LATE"
  expect cue(tab) == "Running slow. Let go on the green, though it will smudge."
  tab.key_up("space")
  wait_for_cue(tab, "The join held.")
}

test "a slow roll is still only nearly there while the flag is green"
    with test_tabs, Lettering = Reader {} {
  set_time_limit(120s)
  tab = start_edition(open_game(), "Parish Gazette")
  wait(2600ms)
  tab.key_down("space")
  wait(3200ms)
  expect drawn_flag().0 == "JOIN HERE"
  expect cue(tab) == "Nearly. A join would hold now, but it would smudge pages."
}
