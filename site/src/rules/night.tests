// The strength, the bulge and the number of creased stretches of each day's paper.
const papers = [(1000, 0, 0), (860, 0, 1), (900, 35, 0), (740, 0, 2), (860, 25, 1), (780, 30, 2)]

test "a night has two rolls of each day's paper, and then Saturday's for good" (seed: Int) {
  for number, day in [0, 0, 1, 1, 2, 2, 3, 3, 4, 4, 5, 5, 5, 5, 5] {
    roll = Night(seed).roll(number)
    expect roll.length == 50_000 and (roll.strength, roll.bulge, roll.creases.size) == papers[day]
  }
}

test "each roll is dealt afresh, and so is each night" {
  one_night = List.filled_by(40, number => Night(1).roll(10 + number))
  many_nights = List.filled_by(40, seed => Night(seed).roll(10))
  for rolls in [one_night, many_nights] {
    expect Set.of(rolls.map(roll => roll.loaded_at)).size > 30
    expect Set.of(rolls.map(roll => roll.fat_side)).size > 30
    expect Set.of(rolls.map(roll => roll.creases)).size > 30
  }
}
