// Where all of a shift's paper is: on the rolls, in the press, in newspapers or in the bin.
import ./roll { Roll }
import ./web { Web, page_length }

// The length of the path from the brush to the folder, in millimeters.
pub const press_length = 6400

pub type Paper {
  pub readonly rolls: List<Roll>,
  pub readonly supplied: Size,
  // The roll that's feeding the press, and the length that's still on it.
  pub readonly current: Size = 0,
  pub readonly left: Size,
  // The length on the rolls that come after it.
  unopened: Size,
  pub readonly web: Web = Web(),
  // The paper that was thrown out on the cores of old rolls.
  pub readonly stubs: Size = 0,
  // How far the web's tail has gone past the brush, once a roll has run out or the sheet is cut.
  pub readonly tail_gap: Size = 0,
  // When the press stops, whatever is inside it is swept out as waste.
  pub readonly is_swept: Bool = false,
}
  claim @current < @rolls.size and @left <= @rolls[@current].length
  claim @supplied == @rolls.sum(roll => roll.length)
  claim @unopened == @rolls[@current + 1..].sum(roll => roll.length)
  // Printed, wasted and remaining paper always add up to the whole length supplied.
  claim @printed() + @wasted() + @remaining() == @supplied
  // The web knows of a join for every change of roll.
  claim @web.joins.size == @current
  // Each whole page that has reached the folder has been cut.
  claim @web.uncut() < max(press_length - @tail_gap, 0) + page_length

// The press starts out threaded from the first roll.
pub fn Paper.new(take rolls: List<Roll>) -> Paper {
  require not rolls.is_empty()
  claim result.rolls == rolls and result.current == 0

  supplied = rolls.sum(roll => roll.length)
  left = rolls[0].length
  var paper = Paper { rolls, supplied, left, unopened: supplied - left }
  paper.run(min(press_length, paper.left))
  paper
}

pub fn Paper.printed(self) -> Int { @web.copies * page_length }

pub fn Paper.wasted(self) -> Int {
  @stubs + @web.spoiled_pages() * page_length + (if @is_swept { @web.uncut() } else { 0 })
}

pub fn Paper.remaining(self) -> Int {
  @unopened + @left + (if @is_swept { 0 } else { @web.uncut() })
}

pub fn Paper.running_roll(self) -> read Roll { @rolls[@current] }

pub fn Paper.fresh_roll(self) -> read Roll? { @rolls.get(@current + 1) }

pub fn Paper.has_fresh_roll(self) -> Bool { @current + 1 < @rolls.size }

// Whether the running roll is bare, with another still waiting to be joined.
pub fn Paper.has_run_out(self) -> Bool { @left == 0 and @has_fresh_roll() }

pub fn Paper.is_last_roll_through(self) -> Bool {
  not @has_fresh_roll() and @left == 0 and @tail_gap >= press_length
}

// Pulls the web through the press. When the roll is empty, its tail follows the rest.
pub fn Paper.run(edit self, distance: Size) {
  claim @rolls == old @rolls and @current == old @current
  claim @left == max(old @left - distance, 0)

  taken = min(distance, @left)
  @left -= taken
  @web.feed(taken)
  @tail_gap += distance - taken
  @web.cut_up_to(@web.length + @tail_gap - press_length)
}

// Sticks the fresh roll to the web at the brush, and cuts off what's left of the old one.
pub fn Paper.change_roll(edit self) {
  require @has_fresh_roll()
  claim @rolls == old @rolls and @current == old @current + 1
  claim @stubs == old @stubs + old @left
  claim @web.joins == old @web.joins + [old @web.length]

  @web.add_join()
  @stubs += @left
  @current += 1
  @left = @rolls[@current].length
  @unopened -= @left
}

// Adds a roll to those that are waiting.
pub fn Paper.supply(edit self, take roll: Roll) {
  claim @rolls == old @rolls + [roll] and @supplied == old @supplied + roll.length

  @supplied += roll.length
  @unopened += roll.length
  @rolls.push(roll)
}

pub fn Paper.smudge(edit self, length: Size) { @web.add_smudge(length) }

pub fn Paper.sweep(edit self) { @is_swept = true }

// Cuts the sheet at the brush, and takes all that's inside the press through the folder at once.
pub fn Paper.cut_at_brush(edit self) {
  @tail_gap = press_length
  @web.cut_up_to(@web.length)
}

// None of the three amounts is ever made to balance by going below zero.
pub proof fn amounts_are_real(paper: Paper) {
  claim paper.printed() >= 0 and paper.wasted() >= 0 and paper.remaining() >= 0
}
