// Whether a brush that came down now would meet the patch, at a speed that the paper can take.
part of shift

pub type Signal = slow | matched | fast

// How many ticks the patch has in which to stick, if the brush is down or comes down now. They end
// when the brush lifts, or when the old roll runs out.
fn Shift.ticks_to_stick(self) -> Int {
  until_lifted = if @stage is :brushing(tick) { brush_ticks - tick } else { brush_ticks }
  min(until_lifted, (@paper.left - 1) / @stride)
}

// The stretch of the fresh roll that the brush would meet in time. The picture shows it as an arc.
pub fn Shift.reach(self) -> Reach? { @spinner.reach(@stride, @ticks_to_stick()) }

pub fn Shift.is_patch_in_reach(self) -> Bool {
  @spinner.is_patch_in_reach(@stride, @ticks_to_stick())
}

// The strength of the weakest paper that the patch could stick to, if the brush came down now.
pub fn Shift.strength_ahead(self, fresh: Roll) -> Int {
  nearest_core = @paper.left - @stride * @ticks_to_stick() - join_length
  joint_strength(@paper.running_roll(), nearest_core, @paper.left, fresh)
}

fn joint_strength(running: Roll, from: Int, to: Int, fresh: Roll) -> Int {
  claim 540 <= result <= 1200

  outer_layer = fresh.strength_between(fresh.length - join_length, fresh.length)
  min(running.strength_between(from, to), outer_layer)
}

pub fn Shift.safe_band(self, fresh: Roll) -> Band {
  dancer.safe_band(@strength_ahead(fresh), fresh.bulge)
}

// How the fresh roll's patch compares with the safe band, if there's a roll waiting to be joined.
pub fn Shift.signal(self) -> Signal? {
  if not @is_armed() { return none }
  fresh = try @paper.fresh_roll()
  (band, pace) = (@safe_band(fresh), @spinner.patch_pace(fresh))
  if band.has(pace) { :matched } else if pace < band.slowest { :slow } else { :fast }
}

// Whether the arc is green, and has some of the patch in it.
pub fn Shift.is_on_the_green(self) -> Bool { @signal() == :matched and @is_patch_in_reach() }

// Whether letting go now is sure to make a join that holds.
pub fn Shift.is_safe_to_release(self) -> Bool {
  // The button lights by this, and promise.stet is about the green.
  claim if result { @is_on_the_green() }

  @stage is :ready and @is_on_the_green()
}
