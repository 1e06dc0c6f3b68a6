import ./helpers { daring_night }

test "the press runs at the same speed at any frame rate" {
  frames = each(16, 64, 128)
  var run = Run(:monday, 1)
  for _ in 0..frames { _ = run.advance(1.0 / F64(frames)) }
  expect run.travel() == 6400.0 + 3600.0
}

test "the old hand joins every roll of a demonstration" {
  var run = Run(:tuesday, 1, is_demo: true)
  events = run.advance(60.0).filter(event => event != :patch_passed)
  expect events == [:stuck, :held, :stuck, :held, :stuck, :held, :ended]
}

test "the last roll goes by three times as fast, and no other part of a shift does" {
  var run = Run(:monday, 1, is_demo: true)
  while not run.shift.is_over() {
    (stage, travel) = (run.shift.stage, run.travel())
    _ = run.advance(0.125)
    if run.shift.is_over() { break }
    expect run.travel() - travel == (if stage is :last_roll { 1350.0 } else { 450.0 })
  }
}

test "the time since a join runs on evenly as a night's press speeds up" {
  var run = Run(:sunday, 1, is_demo: true)
  while not run.advance(0.005).has(:stuck) { expect run.ticks_since_join is none }
  for ticks in 0..400 {
    expect run.ticks_since_join == F64(ticks)
    _ = run.advance(0.005)
  }

  expect run.shift.stride == 19
}

test "a night of joins at 0.45 m is still going after a hundred of them" (seed: Int) {
  set_time_limit(120s)
  shift = daring_night(seed, 100).shift
  expect shift.joins.size == 100 and shift.stage is :loading(_)
  expect shift.paper.web.copies > 12_000 and shift.paper.supplied == 102 * 50_000
}
