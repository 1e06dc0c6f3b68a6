// The fresh roll on its spindle, with the motor that spins it up. Time moves in ticks.
import ./roll { Angle, Roll, turned }
import ./web { join_length }

pub const ticks_a_second = 200

// How far the press pulls the web in a tick, in millimeters.
pub type Stride = Int where 10 <= it <= 30

// A roll's speed, on a scale where the press runs at `full_pace`.
pub const full_pace = 10_000
pub const top_pace = 12_500
pub type Pace = Int where 0 <= it <= top_pace

// The patch has the same length as the join that it makes. This is in the units of an Angle.
pub const patch_angle = join_length * 1000

// The brush stays down for 0.4 seconds after the button is let go.
pub const brush_ticks = 80
pub type BrushingTick = Int where 0 <= it < brush_ticks

// The motor pulls hard until the roll nears this pace, and then gains only `creep` in a tick.
const knee_pace = 9000
const creep = 3
const coasting_loss = 6

// The angle is how far the patch's leading edge has gone past the brush.
pub data Spinner { pace: Pace = 0, angle: Angle = 0 }

// A stretch of the roll's surface, measured back from the brush in the units of an Angle.
pub data Reach { nearest: Int, farthest: Int }

fn driven(pace: Pace) -> Pace { min(pace + max((knee_pace - pace) / 100, creep), top_pace) }

pub fn Spinner.drive(edit self) { @pace = driven(@pace) }

pub fn Spinner.coast(edit self) { @pace = max(@pace - coasting_loss, 0) }

// How far the roll turns in a tick. That's never enough for the patch to jump over the brush.
pub fn Spinner.step(self, stride: Stride) -> Size {
  claim result < patch_angle

  stride * @pace * 1000 / full_pace
}

pub fn Spinner.turn(edit self, stride: Stride) { @angle = turned(@angle, @step(stride)) }

pub fn Spinner.is_patch_at_brush(self) -> Bool {
  // Less than the patch's own length has gone by since its leading edge did.
  claim result == (@angle / 1000 < join_length)

  @angle < patch_angle
}

// The stretch of the roll that the brush would meet in this many ticks.
pub fn Spinner.reach(self, stride: Stride, ticks: Int) -> Reach? {
  if ticks < 1 { return none }
  Reach { nearest: @step(stride), farthest: @step(stride) * ticks }
}

pub fn Spinner.is_patch_in(self, reach: Reach) -> Bool {
  @angle + reach.nearest < patch_angle or @angle + reach.farthest >= roll.full_turn
}

// Whether a brush that's down for this many ticks would meet the patch.
pub fn Spinner.is_patch_in_reach(self, stride: Stride, ticks: Int) -> Bool {
  @reach(stride, ticks) is some(reach) and @is_patch_in(reach)
}

// A lopsided roll's fat side moves faster than its thin side.
pub fn Spinner.surface_pace(self, roll: Roll, angle: Angle) -> Int {
  claim 0 <= result <= 13_000

  @pace + @pace * roll.rise_at(angle) / 10_000
}

pub fn Spinner.patch_pace(self, roll: Roll) -> Int {
  // It's the spindle's pace, give or take no more than the roll's bulge.
  claim (result - @pace).abs() * 1000 <= @pace * roll.bulge

  @surface_pace(roll, 0)
}

// How long the button has to be held for the roll to reach the speed of the press.
pub fn Spinner.ticks_to_match(self) -> Int {
  var pace = @pace, ticks = 0
  while pace < full_pace {
    pace = driven(pace)
    ticks += 1
  }

  ticks
}
