// What holding the button and letting it go do to a shift.
part of shift

pub fn Shift.hold(edit self) {
  claim identical(self, Shift { ..old self, is_held: true })

  @is_held = true
}

// Letting go brings the brush down, if there's a fresh roll ready for it.
pub fn Shift.release(edit self) {
  // It does nothing else, so the paper and the fresh roll change only as time passes.
  claim identical(self, Shift { ..old self, is_held: false, stage: @stage })
  claim @stage == old @stage or (old @stage is :ready and @stage == :brushing(0))

  if @is_held and @stage is :ready { @stage = :brushing(0) }
  @is_held = false
}

// Lets go as if it may not have been meant. The brush comes down on the green, and nowhere else.
pub fn Shift.release_warily(edit self) {
  claim identical(self, Shift { ..old self, is_held: false, stage: @stage })
  claim if old @is_held and (old self).is_safe_to_release() {
    @stage == :brushing(0)
  } else {
    @stage == old @stage
  }

  if @is_safe_to_release() { @release() } else { @is_held = false }
}
