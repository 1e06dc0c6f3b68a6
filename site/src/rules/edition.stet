// The week's newspapers. Each brings a new difficulty, and deals its rolls afresh every time.
import random { Rng }
import ./paper { press_length }
import ./roll { Bulge, Roll, Strength, full_turn, girth }
import ./shift { Shift }
import ./spinner { Stride, ticks_a_second }
import ./web { Span, page_length }

pub type Creasing = smooth | at_core | in_bands

// Sunday's row is only how the night starts, with two of Monday's rolls. night.stet has the rest.
pub table Edition | title: Str | stride: Stride | joins: Size | strength: Strength | bulge: Bulge
    | creasing: Creasing {
  monday    | "Parish Gazette"   | 18 | 2 | 1000 | 0  | :smooth
  tuesday   | "Evening Echo"     | 19 | 3 | 860  | 0  | :at_core
  wednesday | "Turf Times"       | 20 | 3 | 900  | 35 | :smooth
  thursday  | "Airmail Weekly"   | 21 | 4 | 740  | 0  | :in_bands
  friday    | "Market Flyer"     | 25 | 4 | 860  | 25 | :at_core
  saturday  | "Election Special" | 27 | 5 | 780  | 30 | :in_bands
  sunday    | "Night Run"        | 18 | 1 | 1000 | 0  | :smooth
}

// How long each roll lasts. This doesn't vary, so that one attempt can be compared with another.
const roll_seconds = [10, 12, 10, 13, 11]
const last_roll_seconds = 8

// How many pages each join may cost, on average, for two stars and for three.
const two_star_loss = 20
const three_star_loss = 10

// The copies that a night needs for each of its stars.
const night_targets = [500, 1200, 2000]

pub type Stars = Int where 0 <= it <= 3

pub fn Edition.next(self) -> Edition? { Edition.all.get(Int(self) + 1) }

fn Edition.roll_lengths(self) -> List<Size> {
  a_second = @stride * ticks_a_second
  var lengths: List<Size> = roll_seconds[..@joins].map(seconds => seconds * a_second)
  lengths[0] += press_length
  lengths.push(last_roll_seconds * a_second)
  lengths
}

pub fn Edition.deal(self, seed: Int) -> Shift {
  claim (result.night is not none) == (self == :sunday)

  // No deal is easier than its edition, or harder.
  claim result.stride == @stride and result.paper.rolls.size == @joins + 1
  claim every roll in result.paper.rolls { roll.strength == @strength and roll.bulge == @bulge }
  claim every number in 0..@joins { is_creased_as(@creasing, result.paper.rolls[number].creases) }

  if self == :sunday { return Shift.of_night(seed) }

  var rng = random.new(seed), rolls = List<Roll>()
  for number, length in @roll_lengths() {
    rolls.push(@deal_roll(length, edit rng, is_last: number == @joins))
  }

  Shift(@stride, rolls)
}

// A roll of this edition's paper. One that's known to be the last has no creases.
pub fn Edition.deal_roll(self, length: Size, edit rng: Rng, is_last: Bool = false) -> Roll {
  Roll {
    length,
    strength: @strength,
    bulge: @bulge,
    fat_side: rng.below(full_turn),
    // The patch starts well away from the brush, so that a stray tap does little harm.
    loaded_at: rng.between(full_turn / 12, full_turn * 2 / 3),
    creases: if is_last { [] } else { creases(@creasing, edit rng) },
  }
}

// Creases start at the core, and bands leave more than a turn's worth of smooth paper to aim for.
pub spec fn is_creased_as(creasing: Creasing, creases: [Span]) -> Bool {
  match (creasing, creases) {
    (:smooth, []) => true
    (:at_core, [core]) => core.from == 0 and core.to >= 4000
    (:in_bands, [core, band]) => core.from == 0
      and core.to >= 2000
      and band.from - core.to > girth
      and band.to - band.from >= 3000
    else => false
  }
}

fn creases(creasing: Creasing, edit rng: Rng) -> List<Span> {
  claim is_creased_as(creasing, result)

  match creasing {
    :smooth => []
    :at_core => [Span { from: 0, to: rng.between(4000, 8000) }]
    :in_bands => {
      core = Span { from: 0, to: rng.between(2000, 5000) }
      from = core.to + rng.between(5000, 7000)
      [core, Span { from, to: from + rng.between(3000, 6000) }]
    }
  }
}

// The copies that it takes to earn each star. Except on Sunday, the first is for finishing at all.
pub fn Edition.targets(self) -> List<Int> {
  if self == :sunday { return night_targets }
  most = @roll_lengths().sum() / page_length
  [0, most - @joins * two_star_loss, most - @joins * three_star_loss]
}

pub fn Edition.stars_for(self, score: Int) -> Stars { @targets().count(target => score >= target) }
