import ./dancer
import ./old_hand
import ./paper { press_length }
import ./play { pass }
import ./roll { full_turn }
import ./spinner
import ./web { page_length }

test "Monday has 114.4 meters of paper, which would make 286 pages" {
  shift = Edition.monday.deal(1)
  expect shift.paper.rolls.map(roll => roll.length) == [42_400, 43_200, 28_800]
  expect Edition.monday.targets() == [0, 246, 266]
  expect [0, 245, 246, 265, 266].map(copies => Edition.monday.stars_for(copies)) == [1, 1, 2, 2, 3]
}

// Each row is the press's speed in millimeters a second, the number of rolls, the paper's strength,
// the bulge, and how many creased stretches there are on a roll that has to be changed.
table difficulty(edition: Edition) -> (Int, Int, Int, Int, Int) {
  :monday    => (3600, 3, 1000, 0, 0)
  :tuesday   => (3800, 4, 860, 0, 1)
  :wednesday => (4000, 4, 900, 35, 0)
  :thursday  => (4200, 5, 740, 0, 2)
  :friday    => (5000, 5, 860, 25, 1)
  :saturday  => (5400, 6, 780, 30, 2)
  :sunday    => (3600, 2, 1000, 0, 0)
}

test "every deal has its edition's difficulty" (seed: Int) {
  for edition in Edition.all {
    (speed, roll_count, strength, bulge, crease_count) = difficulty(edition)
    shift = edition.deal(seed)
    rolls = shift.paper.rolls
    expect shift.stride * ticks_a_second == speed and rolls.size == roll_count
    expect rolls.all(roll => roll.strength == strength and roll.bulge == bulge)
    expect rolls[..roll_count - 1].all(roll => roll.creases.size == crease_count)
  }
}

test "creases lie where a daring player meets them" (seed: Int) {
  for roll in Edition.friday.deal(seed).paper.rolls[..4] {
    [core] = roll.creases else panic("a creased core is one stretch")
    expect core.from == 0 and 4000 <= core.to <= 8000
  }

  for roll in Edition.saturday.deal(seed).paper.rolls[..5] {
    [core, band] = roll.creases else panic("bands are two stretches")
    expect core.from == 0 and 2000 <= core.to <= 5000
    expect 5000 <= band.from - core.to <= 7000 and 3000 <= band.to - band.from <= 6000
  }
}

// If these were always the same, a player could learn just when to let go.
test "the patch, the fat side and the creases differ from deal to deal" {
  rolls = List.filled_by(40, seed => Edition.saturday.deal(seed).paper.rolls[1])
  expect Set.of(rolls.map(roll => roll.fat_side * 4 / full_turn)).size == 4
  expect Set.of(rolls.map(roll => roll.loaded_at)).size > 30
  expect Set.of(rolls.map(roll => roll.creases)).size > 30
}

test "a stray tap at the start never makes a join" (edition: Edition, seed: Int) {
  var shift = edition.deal(seed)
  shift.hold()
  pass(edit shift, 20)
  shift.release()
  pass(edit shift, spinner.brush_ticks)
  expect shift.stage is :ready
}

// The rolls last 30, 40, 40, 53, 53 and 64 seconds, and there's 6.4 m more in the press.
test "each edition's stars allow 20 pages for a join, and then 10" {
  expect Edition.all[..6].map(edition => (edition.targets()[1], edition.targets()[2]))
    == [(246, 266), (336, 366), (356, 386), (492, 532), (598, 638), (780, 830)]
}

test "a night has to earn even its first star" {
  expect [0, 499, 500, 1199, 1200, 1999, 2000].map(copies => Edition.sunday.stars_for(copies))
    == [0, 0, 1, 1, 2, 2, 3]
}

test "the week ends on Sunday" {
  expect Edition.monday.next() == :tuesday and Edition.saturday.next() == :sunday
  expect Edition.sunday.next() is none
}

test "the old hand gets a few rolls into any night, and delivers it" (seed: Int) {
  var shift = Edition.sunday.deal(seed)
  old_hand.work_to_end(edit shift, 6000)
  expect shift.stage is :delivered and shift.joins.size >= 3 and shift.is_over_allowance()
}

test "every deal can be printed" (day: Weekday, seed: Int) {
  set_time_limit(120s)
  var shift = day.deal(seed)
  old_hand.work_to_end(edit shift, 6000)
  expect shift.stage is :delivered and shift.joins.size == day.joins
  expect Edition.all[Int(day)].stars_for(shift.paper.web.copies) >= 1
}

fn holds_if_let_go(take shift: Shift) -> Bool {
  held_before = shift.joins.size
  shift.release()
  pass(edit shift, spinner.brush_ticks + dancer.settling_ticks)
  shift.joins.size == held_before + 1
}

// Holds the button until the old roll runs out, and tries letting go as the light comes on and just
// before it goes off. Returns how many times it was lit.
fn try_each_green(take shift: Shift, margin: Int) -> Int {
  while old_hand.left_at_match(shift) > margin { _ = shift.tick() }
  shift.hold()
  var greens = 0
  while not shift.is_over() {
    before = copy shift
    _ = shift.tick()
    if shift.is_safe_to_release() == before.is_safe_to_release() { continue }
    if shift.is_safe_to_release() { greens += 1 }
    expect holds_if_let_go(if shift.is_safe_to_release() { shift } else { before })
  }

  greens
}

// What the old roll has left when the fresh one is up to speed. Below zero, that's too late.
type Margin = Int where -4000 <= it <= 20_000

test "letting go on the green makes a join that holds, at every change of roll" (
  day: Weekday,
  seed: Int,
  margin: Margin,
) {
  set_time_limit(120s)
  var shift = day.deal(seed)
  for _ in 0..day.joins {
    _ = try_each_green(shift, margin)
    expect try_each_green(shift, 6000) > 0

    held_before = shift.joins.size
    while shift.joins.size == held_before or shift.stage is :loading(_) {
      expect not shift.is_over()
      old_hand.work(edit shift, 6000)
      _ = shift.tick()
    }
  }

  expect shift.stage is :last_roll
}

test "however the button is worked, the shift ends and its pages can be counted by hand" (
  edition: Edition,
  seed: Int,
  waits: List<u8>,
) {
  var shift = edition.deal(seed)
  for wait in waits {
    if shift.is_held { shift.release() } else { shift.hold() }
    pass(edit shift, Int(wait) * 4)
  }

  old_hand.work_to_end(edit shift, 6000)
  paper = shift.paper
  stubs =
    shift.joins.sum(join => join.stub) + (if shift.stage is :torn(join) { join.stub } else { 0 })
  opened = paper.rolls[..paper.current + 1].sum(roll => roll.length)
  expect paper.web.length == opened - stubs - paper.left
  expect paper.wasted() == opened - paper.left - paper.web.copies * page_length
  in_press = max(press_length - paper.tail_gap, 0)
  expect paper.web.pages.size == (paper.web.length - in_press) / page_length
}

test "wherever a night is clocked off, its copies can be counted by hand" (
  seed: Int,
  waits: List<u8>,
  ticks: u16,
) {
  var shift = Edition.sunday.deal(seed)
  for wait in waits {
    if shift.is_held { shift.release() } else { shift.hold() }
    pass(edit shift, wait)
  }

  for _ in 0..ticks % 8000 {
    old_hand.work(edit shift, 6000)
    _ = shift.tick()
  }

  if shift.is_over() { return }
  paper = copy shift.paper
  var copies = 0
  for page in 0..paper.web.length / 400 {
    (from, to) = (page * 400, page * 400 + 400)
    is_joined = paper.web.joins.any(join => from - 200 < join < to)
    is_smudged = paper.web.smudges.any(smudge => smudge.from < to and from < smudge.to)
    if not (is_joined or is_smudged) { copies += 1 }
  }

  shift.clock_off()
  expect shift.score() == copies and copies >= paper.web.copies
  expect shift.paper.remaining()
    == paper.left + paper.rolls[paper.current + 1..].sum(roll => roll.length)
}
