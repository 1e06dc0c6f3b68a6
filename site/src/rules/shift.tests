import ./paper { press_length }
import ./play { pass, pass_to_end }
import ./web { Span }

// The press takes 20 mm in a tick, so a roll at full pace turns once in 200 ticks.
fn two_rolls(first: Roll = Roll { length: 50_000 }) -> Shift {
  Shift(20, [first, Roll { length: 20_000 }])
}

// Holds the button until the roll has this pace, and lets go when the patch is next at the brush.
fn join_at(edit shift: Shift, pace: Int) {
  shift.hold()
  while shift.spinner.pace < pace { _ = shift.tick() }
  shift.spinner.angle = roll.full_turn - 1
  shift.release()
  expect shift.tick() == :stuck
}

test "a matched join holds, and costs only the stub and the pages that it's in" {
  var shift = two_rolls()
  pass(edit shift, 1000)
  join_at(edit shift, full_pace)
  pass_to_end(edit shift)
  expect shift.stage is :delivered

  // The spin-up took 789 ticks and the brush one, so 6400 + 1790 * 20 = 42,200 had been used.
  expect shift.joins.map(join => join.stub) == [7800]
  expect shift.paper.web.joins == [42_200]
  expect shift.paper.web.pages.size == 155 and shift.paper.web.copies == 154
  expect shift.paper.wasted() == 7800 + 400 + 200
}

test "a rough join holds, but smudges the pages after it" {
  var shift = two_rolls()
  join_at(edit shift, 9250)
  pass_to_end(edit shift)
  expect shift.stage is :delivered
  expect 5 <= shift.paper.web.spoiled_pages() <= 7
}

// Makes a join at exactly this pace, with its start this far into a page.
fn pages_smudged_by_join(pace: spinner.Pace, into_page: Int) -> Int {
  var shift = two_rolls()
  shift.paper.run(page_length + into_page - shift.stride)
  shift.spinner = Spinner { pace, angle: roll.full_turn - 1 }
  shift.hold()
  shift.release()
  pass_to_end(edit shift)
  expect shift.stage is :delivered
  expect shift.paper.web.joins.map(place => place % page_length) == [into_page]
  shift.paper.web.pages.count(page => page == :smudged)
}

test "a join more than 2.5% too slow or too fast smudges pages, wherever it falls" {
  into_page = each(0, 1, 199, 200, 201, 399)
  direction = each(-1, 1)
  smudged = [0, 250, 251, 350, 450, 750].map(off => {
    pages_smudged_by_join(full_pace + direction * off, into_page)
  })

  expect smudged == [0, 0, 1, 1, 2, 5]
}

test "a roll that's too slow or too fast tears the web" {
  var shift = two_rolls()
  join_at(edit shift, each(3000, 8950, 11_500, 12_500))
  pass_to_end(edit shift)
  expect shift.stage is :torn(_) and shift.joins.is_empty()
}

fn after_joining(first: Roll, fresh: Roll, pace: spinner.Pace) -> Shift {
  var shift = Shift(20, [first, fresh])
  shift.spinner.pace = pace
  join_at(edit shift, pace)
  pass_to_end(edit shift)
  shift
}

// Either speed makes a jerk of 525 N, on top of the 400 N of ordinary running.
test "a join holds at just the weaker paper's strength, and tears if that's a newton less" {
  pace = each(8950, 11_500)
  (strength, joins_held) = each((925, 1), (924, 0))
  (weak, stout) = (Roll { length: 20_000, strength }, Roll { length: 20_000, strength: 1200 })
  expect after_joining(weak, stout, pace).joins.size == joins_held
  expect after_joining(stout, weak, pace).joins.size == joins_held
}

// A jerk of 500 N is all that this paper can take. Each patch is halfway between the fat side and
// the thin one, so the joins differ only in which of those comes round during the jerk.
test "a lopsided roll's tug adds to the jerk, or takes from it" {
  true_roll = Roll { length: 20_000 }
  fat_side_first = Roll { ..true_roll, bulge: 40, fat_side: 1_000_000 }
  thin_side_first = Roll { ..true_roll, bulge: 40, fat_side: 3_000_000 }
  expect after_joining(true_roll, true_roll, 9000).joins.map(join => join.peak) == [900]
  expect after_joining(true_roll, fat_side_first, 9000).stage is :torn(_)
  expect after_joining(true_roll, thin_side_first, 9000).joins.map(join => join.peak < 900)
    == [true]
}

test "a lopsided roll tugs at the sheet in ordinary running too" {
  (fat_side, tension) = each((0, 480), (1_000_000, 400), (2_000_000, 320))
  expect two_rolls(first: Roll { length: 50_000, bulge: 40, fat_side }).tension() == tension
}

test "a join that good paper would survive tears a creased layer" {
  var shift = two_rolls(first: Roll { length: 50_000, creases: [Span { from: 0, to: 40_000 }] })
  join_at(edit shift, 9250)
  pass_to_end(edit shift)
  expect shift.stage is :torn(Join { is_creased: true, strength: 675, .. })
}

test "a brush that misses the patch joins nothing, and can be tried again" {
  var shift = two_rolls()
  shift.hold()
  pass(edit shift, 20)
  shift.release()
  pass(edit shift, brush_ticks - 1)
  expect shift.tick() == :missed
  expect shift.paper.current == 0 and shift.paper.web.smudges.size == 1
  join_at(edit shift, full_pace)
  pass_to_end(edit shift)
  expect shift.stage is :delivered
}

test "a patch that goes by with the brush up joins nothing, and the old roll runs out" {
  var shift = two_rolls()
  shift.hold()
  pass_to_end(edit shift)
  expect shift.stage is :ran_out

  // The press holds 16 of the first roll's 125 pages, and the fresh roll is untouched.
  expect shift.paper.web.copies == 109
  expect shift.paper.wasted() == 6400 and shift.paper.remaining() == 20_000
}

test "letting go does nothing unless the button was held and a roll is ready" {
  var shift = Shift(20, List.filled(3, Roll { length: 50_000 }))
  shift.release()
  expect shift.stage is :ready
  join_at(edit shift, full_pace)
  pass(edit shift, settling_ticks)
  shift.hold()
  shift.release()
  expect shift.stage is :loading(0)
}

test "the next roll is ready 0.8 seconds after a join has held, and is standing still" {
  var shift = Shift(20, List.filled(3, Roll { length: 50_000 }))
  join_at(edit shift, full_pace)
  pass(edit shift, settling_ticks + 159)
  expect shift.stage is :loading(_)
  pass(edit shift, 1)
  expect shift.stage is :ready and shift.spinner.pace == 0
}

test "a roll that's too fast keeps its speed under the brush, and slows down after a miss" {
  var shift = about_to_join(12_000, 500_000, 40_000)
  shift.release()
  pass(edit shift, brush_ticks)
  expect shift.stage is :ready and shift.spinner.pace == 12_000
  pass(edit shift, 200)
  expect shift.spinner.pace == 10_800
}

fn about_to_join(pace: spinner.Pace, angle: Angle, left: Size) -> Shift {
  var shift = two_rolls(first: Roll { length: press_length + left })
  shift.spinner = Spinner { pace, angle }
  shift.hold()
  shift
}

fn is_in_reach(shift: Shift) -> Bool {
  shift.reach() is some(reach) and shift.spinner.is_patch_in(reach)
}

// The reach gives the same answer for as long as the brush is down, and that's what happens.
fn expect_reach_is_true(pace: spinner.Pace, angle: Angle, left: Size = 43_600) {
  var shift = about_to_join(pace, angle, left)
  was_in_reach = is_in_reach(shift)
  shift.release()
  while shift.stage is :brushing(_) {
    expect is_in_reach(shift) == was_in_reach
    _ = shift.tick()
  }

  expect (shift.paper.current == 1) == was_in_reach
}

test "the patch sticks just when it's in reach" (pace: spinner.Pace, angle: Angle) {
  expect_reach_is_true(pace, angle)
}

test "the patch sticks just when it's in reach, at both ends of the reach" {
  expect_reach_is_true(full_pace, each(179_999, 180_000, 199_999, 2_399_999, 2_400_000))
}

type LastMeters = Int where 0 <= it <= 2000

test "the patch sticks just when it's in reach, on the last of the old roll" (
  pace: spinner.Pace,
  angle: Angle,
  left: LastMeters,
) {
  expect_reach_is_true(pace, angle, left: left)
}

// The patch is a meter from the brush, and the last millimeter of the old roll is enough to join.
test "the button doesn't light if the old roll would run out before the patch arrives" {
  (left, is_lit, ending) = each((1000, false, Stage.ran_out), (1001, true, Stage.delivered))
  var shift = about_to_join(full_pace, 3_000_000, left)
  expect shift.is_safe_to_release() == is_lit
  shift.release()
  pass_to_end(edit shift)
  expect shift.stage == ending
}

test "nothing is in reach in the old roll's last tick, even with the patch at the brush" {
  expect [20, 21].map(left => about_to_join(full_pace, 0, left).is_safe_to_release())
    == [false, true]
}

// While the brush is down, 1,600 mm go by, and the join takes in 200 more.
test "the signal allows for a crease that would arrive while the brush is down" {
  (gap, signal) = each((1799, Signal.slow), (1800, Signal.matched))
  crease = Span { from: 0, to: 43_600 - gap }
  var shift = two_rolls(first: Roll { length: 50_000, creases: [crease] })
  shift.spinner.pace = 9250
  expect shift.signal() == signal
}

// Skips ahead on the old roll, and sticks the patch with just this much left on the core.
fn stick_leaving(edit shift: Shift, stub: Size, pace: spinner.Pace = full_pace) {
  while shift.stage is :loading(_) { _ = shift.tick() }
  shift.paper.run(shift.paper.left - stub - shift.stride)
  shift.spinner = Spinner { pace, angle: roll.full_turn - 1 }
  shift.hold()
  shift.release()
  expect shift.tick() == :stuck
}

fn join_leaving(edit shift: Shift, stub: Size) {
  stick_leaving(edit shift, stub)
  pass(edit shift, settling_ticks - 1)
  expect shift.tick() == :held
}

// The millimeters supplied, the speed in millimeters a second, and the allowance in meters.
fn standing(shift: Shift) -> (Int, Int, Int) {
  night = shift.night else panic("this isn't a night")
  (shift.paper.supplied, shift.stride * spinner.ticks_a_second, night.allowance)
}

test "a night's supply, speed and allowance change only once a join has held" {
  (stub, allowance) = each((3000, 20), (2000, 20), (1999, 21))
  var shift = Shift.of_night(1)
  stick_leaving(edit shift, stub)
  for _ in 0..settling_ticks {
    expect standing(shift) == (100_000, 3600, 20)
    _ = shift.tick()
  }

  expect standing(shift) == (150_000, 3800, allowance) and shift.stage is :loading(0)
}

test "a daring join that tears earns nothing" {
  var shift = Shift.of_night(1)
  stick_leaving(edit shift, 1000, pace: 8000)
  pass_to_end(edit shift)
  expect shift.stage is :torn(_) and standing(shift) == (100_000, 3600, 20)
}

// The first join also spoils one page. The second's hasn't been cut by the time that it holds.
test "a roll is fetched by the waste that the desk shows, once the allowance has grown" {
  (first, second, wasted, after) = each(
    (16_699, 3000, 20_099, (200_000, 4000, 20)),
    (16_700, 3000, 20_100, (150_000, 3800, 20)),
    (18_700, 1500, 20_600, (200_000, 4000, 21)),
    (19_200, 1500, 21_100, (150_000, 3800, 21)),
  )
  var shift = Shift.of_night(1)
  join_leaving(edit shift, first)
  join_leaving(edit shift, second)
  expect shift.paper.wasted() == wasted and standing(shift) == after
  expect (shift.stage is :last_roll) == (after.0 == 150_000)
}

test "a miss can take a night over its allowance, and a daring join can bring it back" {
  var shift = Shift.of_night(1)
  join_leaving(edit shift, 19_200)
  pass(edit shift, 200)
  expect shift.paper.wasted() == 19_600 and not shift.is_over_allowance()

  shift.hold()
  shift.release()
  pass(edit shift, 500)
  expect shift.paper.wasted() == 20_400 and shift.is_over_allowance() and shift.stage is :ready

  join_leaving(edit shift, 400)
  expect shift.paper.wasted() == 20_800 and not shift.is_over_allowance()
  expect standing(shift) == (200_000, 4000, 21)
}

test "the weaker of two days' papers decides, and the press stops gaining at 6 m/s" (seed: Int) {
  var shift = Shift.of_night(seed), standings = List<(Int, Int)>()
  for _ in 0..13 {
    join_leaving(edit shift, 450)
    standings.push((standing(shift).0, standing(shift).1))
  }

  expect shift.joins.map(join => join.strength)
    == [1000, 860, 645, 645, 900, 740, 555, 555, 645, 645, 585, 585, 585]
  expect standings[10..] == [(650_000, 5800), (700_000, 6000), (750_000, 6000)]
}

test "the join from roll 8 to roll 9 takes 740 N on smooth paper" (seed: Int) {
  var shift = Shift.of_night(seed)
  for _ in 0..7 { join_leaving(edit shift, 450) }
  join_leaving(edit shift, shift.paper.running_roll().creases[0].to + 1000)
  expect shift.joins[7].strength == 740
}

fn pass_until_left(edit shift: Shift, left: Int) {
  while shift.paper.left > left { _ = shift.tick() }
  expect shift.paper.left == left
}

// The score, and then the millimeters printed, wasted, remaining and supplied.
fn clocked_off(take shift: Shift) -> (Int?, Int, Int, Int, Int) {
  shift.clock_off()
  expect shift.is_over() and not shift.is_wrecked()
  paper = shift.paper
  (shift.score(), paper.printed(), paper.wasted(), paper.remaining(), paper.supplied)
}

test "clocking off cuts what's in the press into pages, and wastes only a last part of one" {
  var shift = Shift.of_night(1)
  expect clocked_off(shift) == (16, 6400, 0, 93_600, 100_000)
  pass_until_left(edit shift, 23_800)
  expect shift.paper.web.copies == 49
  expect clocked_off(shift) == (65, 26_000, 200, 73_800, 100_000)
}

test "clocking off leaves both rolls as remaining, once a join has fetched another" {
  var shift = Shift.of_night(1)
  join_leaving(edit shift, 3100)
  pass_until_left(edit shift, 20_600)
  expect shift.paper.web.copies == 173
  expect clocked_off(shift) == (189, 75_600, 3800, 70_600, 150_000)
}

test "the last roll can be clocked off, even when only its tail is in the press" {
  var shift = Shift.of_night(1)
  join_leaving(edit shift, 27_400)
  pass_until_left(edit shift, 10_400)
  expect clocked_off(shift) == (154, 61_600, 28_000, 10_400, 100_000)

  while shift.paper.tail_gap < 3000 { _ = shift.tick() }
  expect clocked_off(shift) == (180, 72_000, 28_000, 0, 100_000)
}

// The join starts 48,300 along the web, so it has half of itself on each of two pages.
test "a join that's clocked off before it has settled doesn't hold, and its pages aren't copies" {
  (ticks, wasted) = each((0, 1700 + 300), (6, 1700 + 400 + 8), (239, 1700 + 800 + 202))
  var shift = Shift.of_night(1)
  stick_leaving(edit shift, 1700)
  pass(edit shift, ticks)
  shift.clock_off()
  expect shift.stage is :clocked_off(some(Join { stub: 1700, .. })) and shift.joins.is_empty()
  expect shift.paper.wasted() == wasted and standing(shift) == (100_000, 3600, 20)
  expect shift.score() == (if ticks == 239 { 129 } else { 120 })
}

test "neither a weekday nor a night that has ended can be clocked off" {
  var wreck = Shift.of_night(1)
  pass_to_end(edit wreck)
  for before in [two_rolls(), wreck] {
    var shift = copy before
    shift.clock_off()
    expect shift == before
  }
}
