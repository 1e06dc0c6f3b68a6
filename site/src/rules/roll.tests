test "a crease takes a quarter of the paper's strength, just where it lies" {
  roll = Roll { length: 9000, strength: 800, creases: [Span { from: 1000, to: 2000 }] }
  expect roll.strength_between(0, 1000) == 800
  expect roll.strength_between(999, 1001) == 600
  expect roll.strength_between(1999, 5000) == 600
  expect roll.strength_between(2000, 5000) == 800
}

test "a lopsided roll stands out on its fat side, and falls short opposite" {
  roll = Roll { length: 9000, bulge: 30, fat_side: 1_000_000 }
  rises = [0, 1_000_000, 2_000_000, 3_000_000].map(angle => roll.rise_at(angle))
  expect rises == [0, 300, 0, -300]
}

test "a true roll is round" (angle: Angle) { expect Roll { length: 9000 }.rise_at(angle) == 0 }
