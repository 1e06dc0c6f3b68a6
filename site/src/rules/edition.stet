// The week's newspapers. Six are printed on a weekday, and the seventh is the night.
import ./night
import ./shift { Shift }
import ./spinner { ticks_a_second }
import ./weekday { Weekday }

// Records are saved under these names.
pub table Edition | title: Str         | weekday: Weekday? {
  monday          | "Parish Gazette"   | :monday
  tuesday         | "Evening Echo"     | :tuesday
  wednesday       | "Turf Times"       | :wednesday
  thursday        | "Airmail Weekly"   | :thursday
  friday          | "Market Flyer"     | :friday
  saturday        | "Election Special" | :saturday
  sunday          | "Night Run"        | none
}

pub type Stars = Int where 0 <= it <= 3

pub fn Edition.next(self) -> Edition? { Edition.all.get(Int(self) + 1) }

// From here on, it's the shift that knows whether it's a night.
pub fn Edition.deal(self, seed: Int) -> Shift {
  claim (result.night is not none) == (self == :sunday)
  claim if @weekday is some(day) {
    day.name == @name and identical(result, day.deal(seed))
  } else {
    result.stride * ticks_a_second == 3600 and result.paper.rolls.size == 2
  }

  if @weekday is some(day) { day.deal(seed) } else { Shift.of_night(seed) }
}

// The copies that it takes to earn each star.
pub fn Edition.targets(self) -> List<Int> {
  if @weekday is some(day) { day.targets() } else { night.targets }
}

pub fn Edition.stars_for(self, score: Int) -> Stars { @targets().count(target => score >= target) }
