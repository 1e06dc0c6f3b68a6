// The Night Run, whose rolls are fetched one at a time for as long as little enough is wasted.
import random { Rng }
import ./dancer
import ./flag
import ./join { Join }
import ./ledger { Ledger }
import ./paper { Paper }
import ./roll { Roll }
import ./spinner { Stride }
import ./weekday { Weekday }

const roll_length = 50_000

// These are 3.6 m/s and 6.0 m/s.
pub const first_stride = 18
const top_stride = 30

// The copies that it takes to earn each star.
pub const targets = [500, 1200, 2000]

pub type Night {
  seed: Int,
  // How much may be wasted, in meters.
  pub readonly allowance: Int = 20,
}

pub fn Night.new(seed: Int) -> Night { Night { seed } }

pub fn Night.first_rolls(self) -> List<Roll> {
  var rng = random.new(@seed)
  [deal_roll(0, edit rng), deal_roll(1, edit rng)]
}

// Rolls are numbered from 0 here.
fn deal_roll(number: Size, edit rng: Rng) -> Roll {
  claim is_night_roll(number, result)

  Weekday.all[min(number / 2, Int(Weekday.saturday))].deal_roll(roll_length, edit rng)
}

// A roll is dealt again unless its first fair green is safe even on the weakest of the old paper.
// Thursday's creases and Friday's bulge leave so narrow a band that it sometimes isn't.
fn Night.next_roll(self, paper: Paper, stride: Stride) -> Roll {
  claim is_night_roll(paper.rolls.size, result)

  running = paper.running_roll()
  weakest = running.strength_between(0, running.length)
  var rng = random.stream(@seed, paper.rolls.size)
  loop {
    fresh = deal_roll(paper.rolls.size, edit rng)
    band = dancer.safe_band(min(weakest, fresh.strength), fresh.bulge)
    if flag.first_fair_paces(fresh, stride).all(pace => band.has(pace)) { return fresh }
  }
}

// Whether a roll is what the night should have at this number.
pub spec fn is_night_roll(number: Int, roll: Roll) -> Bool {
  day: Weekday = match number + 1 {
    1 | 2 => :monday
    3 | 4 => :tuesday
    5 | 6 => :wednesday
    7 | 8 => :thursday
    9 | 10 => :friday
    else => :saturday
  }

  roll.length == 50_000
    and roll.strength == day.strength
    and roll.bulge == day.bulge
    and weekday.is_creased_as(day.creasing, roll.creases)
}

// This goes by the figure that the desk shows, which is rounded down to a tenth of a meter.
pub fn Night.is_over_allowance(self, paper: Paper) -> Bool {
  claim result == (paper.wasted() >= @allowance * 1000 + 100)

  Ledger.of(paper).wasted > @allowance * 10
}

// What happens at the moment that a join has held. Each millimeter of stride is 0.2 m/s.
pub fn Night.follow_join(edit self, join: Join, edit paper: Paper, edit stride: Stride) {
  if join.is_daring() { @allowance += 1 }
  if @is_over_allowance(paper) { return }
  stride = min(stride + 1, top_stride)
  paper.supply(@next_roll(paper, stride))
}
