// The flag's forecast, against the fair greens that holding the button really brings.
import random
import ./edition { Edition }
import ./play { fair_greens }
import ../helpers { watch }
import ../run { Run }
import ../words

fn stub_at_flag(run: Run) -> Int {
  some(:join_here(stub)) = run.flag() else panic("the flag isn't green")
  stub
}

// Lets go, and gives what the join leaves on the core. The flag mustn't move meanwhile.
fn stub_on_letting_go(take run: Run) -> Int {
  (shown, held_before) = (run.flag(), run.shift.joins.size)
  run.release()
  while run.shift.stage is :brushing(_) {
    expect run.flag() == shown
    watch(edit run, 1)
  }

  while run.shift.stage is :settling(_, _) { watch(edit run, 1) }
  expect run.shift.joins.size == held_before + 1
  run.shift.joins[held_before].stub
}

fn red_flag(take shift: Shift) -> Flag {
  while shift.is_armed() {
    if shift.signal() == :fast { return :too_fast }
    _ = shift.tick()
  }

  :too_late
}

// Holds until the old roll runs out, and tries letting go at every tick of every fair green.
fn expect_flag_is_true(take run: Run) {
  before_holding = run.flag()
  run.hold()
  expect run.flag() == before_holding

  var now = 0
  for green in fair_greens(run.shift) {
    stub = stub_at_flag(run)
    while now < green.to {
      expect stub_at_flag(run) == stub
      if now >= green.from { expect (stub_on_letting_go(copy run) - stub).abs() <= 300 }
      watch(edit run, 1)
      now += 1
    }
  }

  red = red_flag(run.shift)
  while run.shift.is_armed() {
    expect run.flag() == red
    watch(edit run, 1)
  }

  expect run.flag() is none
}

test "the flag marks each fair green in turn, and then says why there are no more" (
  edition: Edition,
  seed: Int,
) {
  set_time_limit(120s)
  var run = Run(edition, seed), rng = random.new(seed)
  watch(edit run, rng.below(1400))
  expect_flag_is_true(run)
}

// The hold may start with the brush still down, or with the roll coasting at any speed.
test "after a miss, the flag marks each fair green in turn, and then says why there are no more" (
  edition: Edition,
  seed: Int,
) {
  set_time_limit(120s)
  var run = Run(edition, seed), rng = random.new(seed)
  run.hold()
  watch(edit run, rng.below(1300))
  while run.shift.is_patch_in_reach() { watch(edit run, 1) }
  run.release()
  watch(edit run, rng.below(300))
  expect_flag_is_true(run)
}

test "the flag stays where it was while the brush is down on a green that isn't fair" {
  var run = Run(:monday, 1)
  run.hold()
  while not run.shift.is_safe_to_release() { watch(edit run, 1) }
  expect stub_on_letting_go(run) > stub_at_flag(run) + 3000
}

test "holding when Saturday's flag is 3.0 m from the core leaves from 2.7 to 3.3 m on it" (
  seed: Int,
) {
  set_time_limit(120s)
  var run = Run(:saturday, seed)
  watch(edit run, (stub_at_flag(run) - 3000) / run.shift.stride)
  expect words.meters(stub_at_flag(run)) == "3.0 m"

  green = fair_greens(run.shift)[0]
  run.hold()
  watch(edit run, green.from)
  for _ in green.from..green.to {
    expect 2700 <= stub_on_letting_go(copy run) <= 3300
    watch(edit run, 1)
  }
}
