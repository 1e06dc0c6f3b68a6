fn jerks(slip: Slip) -> List<Int> { List.filled_by(settling_ticks, tick => jerk(slip, tick)) }

test "a slow roll pulls hardest on the first swing" {
  expect [0, 30, 60, 90, 150, 210].map(tick => jerk(1000, tick)) == [0, 500, 0, -350, 200, -75]
}

test "a fast roll goes slack, and pulls on the rebound" {
  expect [30, 90].map(tick => jerk(-1000, tick)) == [-500, 350]
}

test "the hardest jerk is really reached" (slip: Slip) {
  expect jerks(slip).max() == hardest_jerk(slip)
}

test "weak paper and lopsided rolls narrow the safe band" {
  expect safe_band(900, 0) == Band { slowest: 9000, fastest: 11_428 }
  expect safe_band(675, 0) == Band { slowest: 9450, fastest: 10_785 }
  expect safe_band(675, 40) == Band { slowest: 9610, fastest: 10_557 }
}
