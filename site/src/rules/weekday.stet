// Monday to Saturday, which have a fixed speed and supply. Each brings a new difficulty, and deals
// its rolls afresh every time.
import random { Rng }
import ./paper { press_length }
import ./roll { Bulge, Roll, Strength, full_turn, girth }
import ./shift { Shift }
import ./spinner { Stride, ticks_a_second }
import ./web { Span, page_length }

pub type Creasing = smooth | at_core | in_bands

pub table Weekday | stride: Stride | joins: Size | strength: Strength | bulge: Bulge
    | creasing: Creasing {
  monday    | 18 | 2 | 1000 | 0  | :smooth
  tuesday   | 19 | 3 | 860  | 0  | :at_core
  wednesday | 20 | 3 | 900  | 35 | :smooth
  thursday  | 21 | 4 | 740  | 0  | :in_bands
  friday    | 25 | 4 | 860  | 25 | :at_core
  saturday  | 27 | 5 | 780  | 30 | :in_bands
}

// How long each roll lasts. This doesn't vary, so that one attempt can be compared with another.
const roll_seconds = [10, 12, 10, 13, 11]
const last_roll_seconds = 8

// How many pages each join may cost, on average, for two stars and for three.
const two_star_loss = 20
const three_star_loss = 10

fn Weekday.roll_lengths(self) -> List<Size> {
  a_second = @stride * ticks_a_second
  var lengths: List<Size> = roll_seconds[..@joins].map(seconds => seconds * a_second)
  lengths[0] += press_length
  lengths.push(last_roll_seconds * a_second)
  lengths
}

pub fn Weekday.deal(self, seed: Int) -> Shift {
  claim result.night is none

  // No deal is easier than its day, or harder.
  claim result.stride == @stride and result.paper.rolls.size == @joins + 1
  claim every roll in result.paper.rolls { roll.strength == @strength and roll.bulge == @bulge }
  claim every number in 0..@joins { is_creased_as(@creasing, result.paper.rolls[number].creases) }

  var rng = random.new(seed), rolls = List<Roll>()
  for number, length in @roll_lengths() {
    rolls.push(@deal_roll(length, edit rng, is_last: number == @joins))
  }

  Shift(@stride, rolls)
}

// A roll of this day's paper. One that's known to be the last has no creases.
pub fn Weekday.deal_roll(self, length: Size, edit rng: Rng, is_last: Bool = false) -> Roll {
  Roll {
    length,
    strength: @strength,
    bulge: @bulge,
    fat_side: rng.below(full_turn),
    // The patch starts well away from the brush, so that a stray tap does little harm.
    loaded_at: rng.between(full_turn / 12, full_turn * 2 / 3),
    creases: if is_last { [] } else { creases(@creasing, edit rng) },
  }
}

// Creases start at the core, and bands leave more than a turn's worth of smooth paper to aim for.
pub spec fn is_creased_as(creasing: Creasing, creases: [Span]) -> Bool {
  match (creasing, creases) {
    (:smooth, []) => true
    (:at_core, [core]) => core.from == 0 and core.to >= 4000
    (:in_bands, [core, band]) => core.from == 0
      and core.to >= 2000
      and band.from - core.to > girth
      and band.to - band.from >= 3000
    else => false
  }
}

fn creases(creasing: Creasing, edit rng: Rng) -> List<Span> {
  claim is_creased_as(creasing, result)

  match creasing {
    :smooth => []
    :at_core => [Span { from: 0, to: rng.between(4000, 8000) }]
    :in_bands => {
      core = Span { from: 0, to: rng.between(2000, 5000) }
      from = core.to + rng.between(5000, 7000)
      [core, Span { from, to: from + rng.between(3000, 6000) }]
    }
  }
}

// The copies that it takes to earn each star. The first is for finishing at all.
pub fn Weekday.targets(self) -> List<Int> {
  most = @roll_lengths().sum() / page_length
  [0, most - @joins * two_star_loss, most - @joins * three_star_loss]
}
