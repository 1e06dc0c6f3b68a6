import ./dancer
import ./old_hand
import ./spinner

test "Monday has 114.4 meters of paper, which would make 286 pages" {
  shift = Edition.monday.deal(1)
  expect shift.paper.rolls.map(roll => roll.length) == [42_400, 43_200, 28_800]
  expect Edition.monday.targets() == (246, 266)
  expect [0, 245, 246, 265, 266].map(copies => Edition.monday.stars_for(copies)) == [1, 1, 2, 2, 3]
}

test "the week ends on Saturday" {
  expect Edition.monday.next() == :tuesday and Edition.saturday.next() is none
}

test "every deal can be printed" (edition: Edition, seed: Int) {
  set_time_limit(120s)
  var shift = edition.deal(seed)
  old_hand.work_to_end(edit shift, 6000)
  expect shift.stage is :delivered and shift.joins.size == edition.joins
  expect edition.stars_for(shift.paper.web.copies) >= 1
}

fn holds_if_let_go(take shift: Shift) -> Bool {
  held_before = shift.joins.size
  shift.release()
  for _ in 0..spinner.brush_ticks + dancer.settling_ticks { _ = shift.tick() }
  shift.joins.size == held_before + 1
}

// Holds the button until the old roll runs out, and tries letting go as the light comes on and just
// before it goes off. Returns how many times it was lit.
fn try_each_green(take shift: Shift, margin: Int) -> Int {
  while shift.left_at_match() > margin { _ = shift.tick() }
  shift.hold()
  var greens = 0
  while not shift.is_over() {
    before = copy shift
    _ = shift.tick()
    if shift.is_safe_to_release() == before.is_safe_to_release() { continue }
    if shift.is_safe_to_release() { greens += 1 }
    expect holds_if_let_go(if shift.is_safe_to_release() { shift } else { before })
  }

  greens
}

// What the old roll has left when the fresh one is up to speed. Below zero, that's too late.
type Margin = Int where -4000 <= it <= 20_000

test "letting go on the green makes a join that holds, at every change of roll" (
  edition: Edition,
  seed: Int,
  margin: Margin,
) {
  set_time_limit(120s)
  var shift = edition.deal(seed)
  for _ in 0..edition.joins {
    _ = try_each_green(shift, margin)
    expect try_each_green(shift, 6000) > 0

    held_before = shift.joins.size
    while shift.joins.size == held_before or shift.stage is :loading(_) {
      expect not shift.is_over()
      old_hand.work(edit shift, 6000)
      _ = shift.tick()
    }
  }

  expect shift.stage is :last_roll
}

test "however the button is worked, the shift ends and its pages can be counted by hand" (
  edition: Edition,
  seed: Int,
  waits: List<u8>,
) {
  var shift = edition.deal(seed)
  for wait in waits {
    if shift.is_held { shift.release() } else { shift.hold() }
    for _ in 0..Int(wait) * 4 { _ = shift.tick() }
  }

  old_hand.work_to_end(edit shift, 6000)
  paper = shift.paper
  stubs =
    shift.joins.sum(join => join.stub) + (if shift.stage is :torn(join) { join.stub } else { 0 })
  opened = paper.rolls[..paper.current + 1].sum(roll => roll.length)
  expect paper.web.length == opened - stubs - paper.left
  expect paper.wasted() == opened - paper.left - paper.web.copies * page_length
  in_press = max(press_length - paper.tail_gap, 0)
  expect paper.web.pages.size == (paper.web.length - in_press) / page_length
}
