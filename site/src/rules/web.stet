// The web is the one long sheet that runs from the brush to the folder, where it's cut into pages.
// Lengths are in millimeters, and a place on the web is measured from its leading edge.

// Each page is folded into one copy of the newspaper.
pub const page_length = 400

// The patch glues the two papers together along this much, so a join can straddle two pages.
pub const join_length = 200

pub type Page = good | joined | smudged
pub data Span { from: Int, to: Int }

pub fn Span.overlaps(self, from: Int, to: Int) -> Bool { @from < to and from < @to }

pub type Web {
  pub readonly length: Size = 0,
  pub readonly joins: List<Size> = [],
  pub readonly smudges: List<Span> = [],
  pub readonly pages: List<Page> = [],
  pub readonly copies: Size = 0,
}
  // Only good pages are counted, and no good page has any part of a join in it.
  claim @copies == @pages.count(page => page == :good)
  claim every number in 0..@pages.size {
    every join in @joins {
      if touches(join, number) { @pages[number] == :joined }
    }
  }
  // A page is good just when it has no part of a join or of a smudge.
  claim every number in 0..@pages.size {
    (@pages[number] == :good) == not (@has_join_on(number) or @has_smudge_on(number))
  }
  claim @pages.size * page_length <= @length

// Whether a join that starts at this place has at least a millimeter on the numbered page.
spec fn touches(join: Int, number: Int) -> Bool {
  max(join, number * page_length) < min(join + join_length, (number + 1) * page_length)
}

spec fn Web.has_join_on(self, number: Int) -> Bool {
  any join in @joins { touches(join, number) }
}

spec fn Web.has_smudge_on(self, number: Int) -> Bool {
  any smudge in @smudges {
    smudge.from < (number + 1) * page_length and number * page_length < smudge.to
  }
}

// Whether the first whole page after the numbered join has a smudge on it.
pub spec fn Web.is_smudged_after(self, join: Int) -> Bool {
  @has_smudge_on((@joins[join] + join_length).ceil_div(page_length))
}

pub fn Web.new() -> Web { Web {} }

pub fn Web.uncut(self) -> Int { @length - @pages.size * page_length }

pub fn Web.spoiled_pages(self) -> Int { @pages.size - @copies }

pub fn Web.feed(edit self, length: Size) { @length += length }

// Joins and smudges are made at the brush, where the web has its newest end.
pub fn Web.add_join(edit self) { @joins.push(@length) }

pub fn Web.add_smudge(edit self, length: Size) {
  if length > 0 { @smudges.push(Span { from: @length, to: @length + length }) }
}

// What the numbered page is, or what it will be when it's cut.
pub fn Web.grade(self, number: Size) -> Page {
  claim (result == :joined) == @has_join_on(number)
  claim (result == :smudged) == (@has_smudge_on(number) and not @has_join_on(number))

  from = number * page_length
  to = from + page_length
  if @joins.any(join => join < to and from < join + join_length) { return :joined }
  if @smudges.any(smudge => smudge.overlaps(from, to)) { :smudged } else { :good }
}

// Cuts off each whole page that ends at or before this place.
pub fn Web.cut_up_to(edit self, place: Int) {
  claim @length == old @length and @joins == old @joins
  claim (@pages.size + 1) * page_length > min(place, @length)

  while (@pages.size + 1) * page_length <= min(place, @length) {
    page = @grade(@pages.size)
    @pages.push(page)
    if page == :good { @copies += 1 }
  }
}
