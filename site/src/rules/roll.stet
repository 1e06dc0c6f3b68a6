// A roll of paper as it's delivered. Lengths are in millimeters, and forces are in newtons.
import ./web { Span }

// A full roll is this far round. A turn of a roll is measured in thousandths of those millimeters.
pub const girth = 4000
pub const full_turn = girth * 1000

pub type Angle = Int where 0 <= it < full_turn

// How far a roll's surface strays from round, in thousandths of its radius.
pub type Bulge = Int where 0 <= it <= 40

// The pull that a paper takes without tearing. Even the weakest survives ordinary running.
pub type Strength = Int where 720 <= it <= 1200

pub data Roll {
  length: Size,
  strength: Strength = 900,
  bulge: Bulge = 0,
  // How far the roll has turned past its patch when its fat side is uppermost.
  fat_side: Angle = 0,
  // How far the roll has turned past its patch when it's loaded.
  loaded_at: Angle = full_turn / 2,
  // These are measured from the core.
  creases: List<Span> = [],
}

pub fn turned(angle: Angle, by: Size) -> Angle { (angle + by) % full_turn }

// The radius of the cardboard core, as a share of a full roll's.
pub const core_size = 0.22

// The roll's radius when it has this much paper on it, as a share of its radius when full.
pub fn Roll.size_with(self, left: Int) -> F64 {
  share = F64(left) / F64(max(@length, 1))
  (core_size * core_size + (1.0 - core_size * core_size) * share).sqrt()
}

// Whether there's a crease anywhere between two distances from the core.
pub fn Roll.is_creased(self, from: Int, to: Int) -> Bool {
  @creases.any(crease => crease.overlaps(from, to))
}

// The strength of the weakest paper between two distances from the core.
pub fn Roll.strength_between(self, from: Int, to: Int) -> Int {
  claim 540 <= result <= @strength
  claim (result < @strength) == (any crease in @creases { crease.from < to and from < crease.to })

  if @is_creased(from, to) { @strength * 3 / 4 } else { @strength }
}

// How far the surface at the top of the roll stands out, in ten-thousandths of its radius.
pub fn Roll.rise_at(self, angle: Angle) -> Int {
  claim -10 * @bulge <= result <= 10 * @bulge

  // This is a cosine, made of two arches so that it stays in whole numbers.
  phase = (angle - @fat_side + full_turn / 4).floor_mod(full_turn) * 2000 / full_turn
  height = @bulge * arch(phase % 1000) / 100
  if phase < 1000 { height } else { -height }
}

// Rises from 0 to 1000 and falls back, as `progress` goes from 0 to 1000.
pub fn arch(progress: Int) -> Int {
  require 0 <= progress <= 1000
  claim 0 <= result <= 1000

  progress * (1000 - progress) / 250
}
