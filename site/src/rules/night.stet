// The Night Run, whose rolls are fetched one at a time for as long as little enough is wasted.
import random
import ./edition { Edition }
import ./join { Join }
import ./ledger { Ledger }
import ./paper { Paper }
import ./roll { Roll }
import ./spinner { Stride }

const roll_length = 50_000

// These are 3.6 m/s and 6.0 m/s.
pub const first_stride = 18
const top_stride = 30

pub type Night {
  seed: Int,
  // How much may be wasted, in meters.
  pub readonly allowance: Int = 20,
}

pub fn Night.new(seed: Int) -> Night { Night { seed } }

// Rolls are numbered from 0 here. Each has its own generator, so play has no effect on the deal.
pub fn Night.roll(self, number: Size) -> Roll {
  claim is_night_roll(number, result)

  var rng = random.stream(@seed, number)
  Edition.all[min(number / 2, Int(Edition.saturday))].deal_roll(roll_length, edit rng)
}

// Whether a roll is what the night should have at this number.
pub spec fn is_night_roll(number: Int, roll: Roll) -> Bool {
  day: Edition = match number + 1 {
    1 | 2 => :monday
    3 | 4 => :tuesday
    5 | 6 => :wednesday
    7 | 8 => :thursday
    9 | 10 => :friday
    else => :saturday
  }

  roll.length == 50_000
    and roll.strength == day.strength
    and roll.bulge == day.bulge
    and edition.is_creased_as(day.creasing, roll.creases)
}

// This goes by the figure that the desk shows, which is rounded down to a tenth of a meter.
pub fn Night.is_over_allowance(self, paper: Paper) -> Bool {
  claim result == (paper.wasted() >= @allowance * 1000 + 100)

  Ledger.of(paper).wasted > @allowance * 10
}

// What happens at the moment that a join has held. Each millimeter of stride is 0.2 m/s.
pub fn Night.follow_join(edit self, join: Join, edit paper: Paper, edit stride: Stride) {
  if join.is_daring() { @allowance += 1 }
  if @is_over_allowance(paper) { return }
  paper.supply(@roll(paper.rolls.size))
  stride = min(stride + 1, top_stride)
}
