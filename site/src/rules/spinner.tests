test "a roll takes about four seconds to match the press, and then runs away from it" {
  var spinner = Spinner {}
  expect 760 <= spinner.ticks_to_match() <= 800
  for _ in 0..spinner.ticks_to_match() { spinner.drive() }
  expect full_pace <= spinner.pace < full_pace + creep
  for _ in 0..2000 { spinner.drive() }
  expect spinner.pace == top_pace
}

test "a roll that's left alone comes to rest" {
  var spinner = Spinner { pace: top_pace }
  for _ in 0..11 * ticks_a_second { spinner.coast() }
  expect spinner.pace == 0
}

test "at full pace the surface keeps up with the web" {
  var spinner = Spinner { pace: full_pace, angle: 3_990_000 }
  spinner.turn(20)
  expect spinner.angle == 10_000 and spinner.is_patch_at_brush()
}

test "a patch on the fat side is faster than the spindle says" {
  spinner = Spinner { pace: full_pace }
  expect spinner.patch_pace(Roll { length: 1, bulge: 30 }) == 10_300
  expect spinner.patch_pace(Roll { length: 1, bulge: 30, fat_side: 2_000_000 }) == 9700
}
