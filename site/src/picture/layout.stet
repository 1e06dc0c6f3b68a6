// Where the machine's parts are, in a picture that's 1200 wide and 620 high.
import ./ink { Point, at, ease, mix }
import ../rules/roll { Roll, full_turn }
import ../run { Run }

pub data Wheel { center: Point, radius: F64 }

pub const full_radius = 96.0
pub const pivot = at(250.0, 360.0)
const arm_length = 126.0
const fresh_arm_turns = 0.306
pub const fresh_spindle = pivot.toward(fresh_arm_turns, arm_length)
pub const running_spindle = pivot.toward(fresh_arm_turns, -arm_length)

pub const first_guide = Wheel { center: at(530.0, 278.0), radius: 14.0 }
pub const second_guide = Wheel { center: at(610.0, 278.0), radius: 14.0 }
pub const last_guide = Wheel { center: at(1010.0, 278.0), radius: 14.0 }
pub const folder_mouth = at(1024.0, 350.0)
pub const web_height = 264.0

// A real bulge would be too slight to see.
const bulge_exaggeration = 2.2

// A roll where it's drawn. `turns` is how far its patch has gone past the top.
pub data Reel { roll: Roll, left: Int, spindle: Point, turns: F64 }

pub fn Reel.wheel(self) -> Wheel {
  radius = full_radius * @roll.size_with(@left)
  wound = radius - full_radius * roll.core_size
  offset = wound * F64(@roll.bulge) / 1000.0 * bulge_exaggeration
  Wheel { center: @spindle.toward(@turns - in_turns(@roll.fat_side), offset), radius }
}

pub fn in_turns(angle: Int) -> F64 { F64(angle) / F64(full_turn) }

// How far a movement has got that's made between these ticks after each join. A shift starts with
// everything in place.
fn changeover(run: Run, from: F64, to: F64) -> F64 {
  if run.ticks_since_join is some(ticks) { ease(ticks, from, to) } else { 1.0 }
}

// After a join the turret turns over, and carries the fresh roll round to the running place.
pub fn arm_end(run: Run, side: F64) -> Point {
  turned = changeover(run, 100.0, 300.0) / 2.0
  pivot.toward(fresh_arm_turns + turned, side * arm_length)
}

pub fn running_reel(run: Run) -> Reel {
  paper = run.shift.paper
  Reel {
    roll: paper.running_roll(),
    left: paper.left,
    spindle: arm_end(run, 1.0),
    turns: in_turns(run.shift.running_angle),
  }
}

// The next roll comes up through the floor.
pub fn fresh_reel(run: Run) -> Reel? {
  if run.shift.stage is :settling(_, _) | :torn(_) { return none }
  fresh = try run.shift.paper.fresh_roll()
  drop = 300.0 * (1.0 - changeover(run, 260.0, 400.0))
  Reel {
    roll: fresh,
    left: fresh.length,
    spindle: fresh_spindle.moved(0.0, drop),
    turns: in_turns(run.shift.spinner.angle),
  }
}

pub fn brush(run: Run) -> Wheel {
  lowest = fresh_spindle.y - full_radius - 14.0
  Wheel { center: at(fresh_spindle.x, mix(226.0, lowest, run.brush_travel)), radius: 13.0 }
}

// The web hangs in a loop under the dancer, and lifts it against its spring.
pub fn dancer_height(tension: Int) -> F64 { 500.0 - 0.16 * F64(tension) }

pub fn dancer(run: Run) -> Wheel {
  Wheel { center: at(570.0, dancer_height(run.shift.tension())), radius: 26.0 }
}
