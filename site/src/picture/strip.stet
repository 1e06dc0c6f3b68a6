// The next eight seconds of the old roll, unwound. The brush is at the right, and the core comes up
// from the left.
import browser
import ./ink { Pen, at }
import ../rules/flag { Flag }
import ../rules/shift { Shift }
import ../rules/spinner { ticks_a_second }
import ../rules/web { Span }
import ../words

const left_edge = 30.0
const right_edge = 650.0
const top = 40.0
const thickness = 26.0
const seconds_shown = 8

// The flag's banner keeps to the right of this, so that it never hides the length on the roll.
const end_of_heading = 190.0

pub fn draw(pen: Pen, shift: Shift, flag: Flag?) {
  paper = shift.paper
  ink.box(pen, at(14.0, 10.0), 652.0, 68.0, ink.panel, rounding: 10.0)
  ink.box(pen, at(left_edge, top), right_edge - left_edge, thickness, ink.unlit)
  paint(pen, shift, Span { from: 0, to: paper.left }, ink.paper)
  for crease in paper.running_roll().creases { draw_crease(pen, shift, crease) }
  draw_meter_marks(pen, shift)

  core = position(shift, 0)
  if core > left_edge {
    ink.disc(pen, at(core, top + thickness / 2.0), 13.0, ink.cardboard)
  }

  if flag is some(shown) { draw_flag(pen, shift, shown) }
  ink.label(
    pen,
    "{words.meters(paper.left)} ON THE ROLL",
    at(left_edge, 25.0),
    15,
    ink.paper,
    align: :left,
  )
}

// Where the paper that's this far from the core is drawn.
fn position(shift: Shift, from_core: Int) -> F64 {
  share = F64(shift.paper.left - from_core) / F64(shift.stride * ticks_a_second * seconds_shown)
  ink.mix(right_edge, left_edge, share.clamp(0.0, 1.0))
}

fn paint(pen: Pen, shift: Shift, span: Span, color: Str) {
  from = position(shift, span.from)
  ink.box(pen, at(from, top), position(shift, span.to) - from, thickness, color)
}

fn draw_crease(pen: Pen, shift: Shift, crease: Span) {
  paint(pen, shift, crease, ink.creased_paper)
  var zigzag = List<ink.Point>()
  for bend in 0..=(crease.to - crease.from) / 300 {
    x = position(shift, crease.from + bend * 300)
    if left_edge < x < right_edge { zigzag.push(at(x, top + 5.0 + 16.0 * F64(bend % 2))) }
  }

  ink.line(pen, zigzag, 1.5, ink.crease)
}

fn draw_meter_marks(pen: Pen, shift: Shift) {
  for meter in 0..=shift.paper.left / 1000 {
    x = position(shift, meter * 1000)
    if x > left_edge {
      ink.box(pen, at(x, top + thickness - 5.0), 1.0, 5.0, ink.cardboard)
    }
  }
}

// A red flag has no join to mark, so it stands at the core or at the brush.
fn draw_flag(pen: Pen, shift: Shift, flag: Flag) {
  (from_core, color, text) = match flag {
    :join_here(stub) => (stub, ink.safe, "JOIN HERE")
    :too_late => (0, ink.danger, "TOO LATE")
    :too_fast => (shift.paper.left, ink.danger, "TOO FAST")
  }

  x = position(shift, from_core)
  banner = max(x - 104.0, end_of_heading)
  ink.box(pen, at(x - 1.5, 20.0), 3.0, top + thickness - 16.0, color)
  ink.box(pen, at(banner, 15.0), 105.0, 20.0, color, rounding: 3.0)
  ink.label(pen, text, at(banner + 52.0, 26.0), 13, ink.panel)
}
