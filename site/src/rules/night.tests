import ./shift { Shift }
import ./web { Span }

fn dealt(seed: Int, count: Int) -> List<Roll> {
  night = Night(seed)
  var paper = Paper(night.first_rolls())
  while paper.rolls.size < count {
    paper.change_roll()
    paper.supply(night.next_roll(paper, min(first_stride + paper.current, top_stride)))
  }

  paper.rolls
}

// The strength, the bulge and the number of creased stretches of each day's paper.
const papers = [(1000, 0, 0), (860, 0, 1), (900, 35, 0), (740, 0, 2), (860, 25, 1), (780, 30, 2)]

test "a night has two rolls of each day's paper, and then Saturday's for good" (seed: Int) {
  days = [0, 0, 1, 1, 2, 2, 3, 3, 4, 4, 5, 5, 5, 5, 5]
  for number, roll in dealt(seed, days.size) {
    day = days[number]
    expect roll.length == 50_000 and (roll.strength, roll.bulge, roll.creases.size) == papers[day]
  }
}

test "each roll is dealt afresh, and so is each night" {
  one_night = dealt(1, 50)[10..].list()
  many_nights = List.filled_by(40, seed => dealt(seed, 9)[8])
  for rolls in [one_night, many_nights] {
    expect Set.of(rolls.map(roll => roll.loaded_at)).size > 30
    expect Set.of(rolls.map(roll => roll.fat_side)).size > 30
    expect Set.of(rolls.map(roll => roll.creases)).size > 30
  }
}

// One deal in forty would fail this at the eighth change, if none were dealt again.
test "wherever the creases fall, a hold from rest meets the same fair green" {
  set_time_limit(120s)
  for seed in 0..300 {
    rolls = dealt(seed, 14)
    for number in 0..13 {
      if rolls[number].creases.is_empty() { continue }
      (stride, fresh) = (min(18 + number, 30), rolls[number + 1])
      smooth = flag.foresee(Shift(stride, [Roll { ..rolls[number], creases: [] }, fresh]))
      creased = Roll { ..rolls[number], creases: [Span { from: 0, to: 50_000 }] }
      expect smooth is some(:join_here(_))
        and flag.foresee(Shift(stride, [creased, fresh])) == smooth
    }
  }
}
