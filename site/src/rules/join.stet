// What happened when a patch met the web.
import ./dancer { Slip }
import ./roll { Bulge }
import ./spinner
import ./web { join_length, page_length }

// A jerk from more slip than this knocks the print out of line, and each further 1% costs a page.
pub const clean_slip = 250
const smudge_per_slip = 4

const daring_stub = 2000

pub data Join {
  slip: Slip,
  // The strength of the weaker of the two papers, at the place where they're stuck.
  strength: Int where 540 <= it <= 1200,
  is_creased: Bool,
  // How lopsided the fresh roll is.
  bulge: Bulge,
  // The length that was left on the old roll.
  stub: Size,
  // The highest tension since the patch stuck.
  peak: Int = 0,
}

pub fn Join.is_clean(self) -> Bool { @slip.abs() <= clean_slip }

pub fn Join.is_daring(self) -> Bool { @stub < daring_stub }

// How much of the web is smudged, counting from the start of the join. It runs on for at least a
// page, since a shorter smudge could lie wholly on the pages that the join has spoiled anyway.
pub fn Join.smudge_length(self) -> Size {
  if @is_clean() { return 0 }
  join_length + max((@slip.abs() - clean_slip) * smudge_per_slip, page_length)
}

// The patch was more than 2.5% from the speed of the press, whether too slow or too fast.
pub spec fn Join.was_rough(self) -> Bool {
  @slip * 40 > spinner.full_pace or -@slip * 40 > spinner.full_pace
}

// The patch's speed was in the band that the dial shows as safe.
pub spec fn Join.was_safe(self) -> Bool {
  dancer.safe_band(@strength, @bulge).has(spinner.full_pace - @slip)
}

// The jerk is more than the paper can take, however the roll's thump falls.
pub spec fn Join.is_hopeless(self) -> Bool {
  dancer.resting_tension - 2 * @bulge + dancer.hardest_jerk(@slip) > @strength
}

// The jerk is hardest in the middle of the first swing, or of the second if the roll was fast.
pub spec fn Join.hardest_tick(self) -> Int {
  if @slip >= 0 { 30 } else { 90 }
}
