// What only a night has: its allowance, clocking off, and the rules that it keeps.
part of shift

pub fn Shift.of_night(seed: Int) -> Shift {
  night = Night(seed)
  Shift { ..Shift(first_stride, night.first_rolls()), night }
}

pub fn Shift.is_night(self) -> Bool { @night is not none }

pub fn Shift.is_over_allowance(self) -> Bool {
  @night is some(night) and night.is_over_allowance(@paper)
}

pub fn Shift.can_clock_off(self) -> Bool { @is_night() and not @is_over() }

// Ends a night where it stands, with the copies that were on their way.
pub fn Shift.clock_off(edit self) {
  spec is_allowed = old @night is not none and not old @is_over()
  claim if is_allowed { @stage is :clocked_off(_) } else { identical(self, old self) }

  // It never scores fewer copies than there were when the press stopped.
  claim if is_allowed { @score() is some(score) and score >= old @paper.web.copies }

  // Every whole page is cut, and just the paper that was on the rolls remains.
  claim if is_allowed {
    @paper.web.pages.size == old @paper.web.length / page_length
      and @paper.remaining()
        == old @paper.left + (old @paper.rolls)[old @paper.current + 1..].sum(roll => roll.length)
  }

  // It neither makes nor mends a join or a smudge, so a join that's in doubt doesn't hold.
  claim @joins == old @joins and @night == old @night
  claim @paper.web.joins == old @paper.web.joins and @paper.web.smudges == old @paper.web.smudges

  if not @can_clock_off() { return }
  @paper.cut_at_brush()
  unsettled = @unheld_join()
  _ = end(edit @paper, edit @stage, :clocked_off(unsettled))
}

// The shift claims these of every night. They stay apart from the code that they check.

// A night's allowance, speed and number of rolls are what its joins have earned.
spec fn Shift.has_what_it_earned(self, night: Night) -> Bool {
  night.allowance == 20 + @joins.count(join => join.stub < 2000)
    and @stride * spinner.ticks_a_second == min(3600 + 200 * (@paper.rolls.size - 2), 6000)
    and @paper.rolls.size == @joins.size + (if @has_reached_last_roll() { 1 } else { 2 })
}

spec fn Shift.has_night_rolls(self) -> Bool {
  every number in 0..@paper.rolls.size { is_night_roll(number, @paper.rolls[number]) }
}

spec fn Shift.has_reached_last_roll(self) -> Bool {
  @stage is :last_roll | :delivered
    or (@stage is :clocked_off(none) and not @paper.has_fresh_roll())
}
