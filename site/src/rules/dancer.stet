// The dancer is the spring-loaded roller that takes up any difference between the speed of the roll
// and the speed of the press. Forces are in newtons.
import ./roll { Bulge, arch }
import ./spinner { full_pace }

pub const resting_tension = 400

// After a join the dancer swings four times, less far each time. The heights are in thousandths.
const swing_heights = [1000, -700, 400, -150]
pub const swing_ticks = 60
pub const settling_ticks = 4 * swing_ticks

pub type SettlingTick = Int where 0 <= it < settling_ticks

// How much slower than the press the patch was moving. It's negative if the patch was faster.
pub type Slip = Int where -3000 <= it <= full_pace

// A slow roll drags on the web at once. A fast one lets it go slack, and the pull comes when the
// spring snatches it back.
pub fn jerk(slip: Slip, tick: SettlingTick) -> Int {
  claim result <= hardest_jerk(slip)

  height = swing_heights[tick / swing_ticks] * arch(tick % swing_ticks * 1000 / swing_ticks) / 1000
  slip * height / 2000
}

pub fn hardest_jerk(slip: Slip) -> Int {
  if slip >= 0 { slip / 2 } else { -slip * 7 / 20 }
}

// A lopsided roll tugs at the web once in every turn. `rise` comes from `Roll.rise_at`.
pub fn thump(rise: Int) -> Int { rise / 5 }

// A range of paces for the patch, with both ends included.
pub data Band { slowest: Int, fastest: Int }

pub fn Band.has(self, pace: Int) -> Bool { @slowest <= pace <= @fastest }

// The paces at which a join can't tear, even if the roll's thump comes on top of the jerk.
pub fn safe_band(strength: Int, bulge: Bulge) -> Band {
  require 540 <= strength <= 1200
  claim result.has(full_pace)
  claim every slip: Slip {
    if result.has(full_pace - slip) { resting_tension + 2 * bulge + hardest_jerk(slip) <= strength }
  }

  room = strength - resting_tension - thump(10 * bulge)
  Band { slowest: full_pace - room * 2, fastest: full_pace + room * 20 / 7 }
}
