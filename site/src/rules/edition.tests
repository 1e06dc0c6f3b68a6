import ./dancer
import ./old_hand
import ./spinner

test "Monday has 114.4 meters of paper, which would make 286 pages" {
  shift = Edition.monday.deal(1)
  expect shift.paper.rolls.map(roll => roll.length) == [42_400, 43_200, 28_800]
  expect Edition.monday.targets() == (246, 266)
  expect [0, 245, 246, 265, 266].map(copies => Edition.monday.stars_for(copies)) == [1, 1, 2, 2, 3]
}

test "the week ends on Saturday" {
  expect Edition.monday.next() == :tuesday and Edition.saturday.next() is none
}

test "every deal can be printed" (edition: Edition, seed: Int) {
  set_time_limit(120s)
  var shift = edition.deal(seed)
  old_hand.work_to_end(edit shift, 6000)
  expect shift.stage is :delivered and shift.joins.size == edition.joins
  expect edition.stars_for(shift.paper.web.copies) >= 1
}

// The button goes down at any time, and comes up at any chance that the page shows as safe.
test "letting go on the green never tears" (edition: Edition, seed: Int, waits: [u8; 3]) {
  var shift = edition.deal(seed)
  for _ in 0..Int(waits[0]) * 4 { _ = shift.tick() }
  shift.hold()
  for _ in 0..500 + Int(waits[1]) + Int(waits[2]) { _ = shift.tick() }
  while not shift.is_over() and not shift.is_safe_to_release() { _ = shift.tick() }
  if shift.paper.left <= shift.stride * spinner.brush_ticks { return }
  shift.release()
  for _ in 0..spinner.brush_ticks + dancer.settling_ticks { _ = shift.tick() }
  expect shift.joins.size == 1
}

test "however the button is worked, the shift ends and its pages can be counted by hand" (
  edition: Edition,
  seed: Int,
  waits: List<u8>,
) {
  var shift = edition.deal(seed)
  for wait in waits {
    if shift.is_held { shift.release() } else { shift.hold() }
    for _ in 0..Int(wait) * 4 { _ = shift.tick() }
  }

  old_hand.work_to_end(edit shift, 6000)
  paper = shift.paper
  stubs =
    shift.joins.sum(join => join.stub) + (if shift.stage is :torn(join) { join.stub } else { 0 })
  opened = paper.rolls[..paper.current + 1].sum(roll => roll.length)
  expect paper.web.length == opened - stubs - paper.left
  expect paper.wasted() == opened - paper.left - paper.web.copies * page_length
  in_press = max(press_length - paper.tail_gap, 0)
  expect paper.web.pages.size == (paper.web.length - in_press) / page_length
}
