// The web on its way through the machine. Its path is traced backward from the folder, so that
// dashes along it can stand for print, joins and smudges.
import browser
import math { pi }
import ./ink { Pen, at }
import ./layout { Wheel }
import ../rules/paper { press_length }
import ../rules/web { Span, join_length, page_length }
import ../run { Run }

// The path from the brush to the folder is about 1,080 pixels long.
const pixels_a_millimeter = 1080.0 / F64(press_length)
const far = 10_000.0

// The web has been printed by the time that it's here.
const inked_from = 832.0

// The dashes that stand for each half of a page. Both begin with the headline.
const with_picture: List<F64> = [9.0, 5.0, 26.0, 4.0, 3.0, 3.0, 3.0]
const all_type: List<F64> = [9.0, 5.0] + List.filled(11, 3.0)

// A stretch of the path, in pixels from the folder.
data Mark { from: F64, to: F64, color: Text }

pub type Sheet { path: Path2D, printed_path: Path2D, marks: List<Mark>, end: F64, travel: F64 }

pub fn Sheet.new(run: Run) -> Sheet {
  paper = run.shift.paper
  var marks = List<Mark>()
  for smudge in paper.web.smudges { marks.push(mark(run, smudge, ink.smudge)) }
  for join in paper.web.joins {
    marks.push(mark(run, Span { from: join, to: join + join_length }, ink.patch))
  }

  Sheet {
    path: thread(pulleys(run)),
    printed_path: thread(pulleys(run)[..2] + [pin(inked_from, layout.web_height)]),
    marks: marks.filter(mark => mark.to > 0.0),
    end: loose_end(run) else far,
    travel: run.travel() * pixels_a_millimeter,
  }
}

// The end of a web that has torn or run out whips through to the folder.
fn loose_end(run: Run) -> F64? {
  paper = run.shift.paper
  if paper.left > 0 and not run.shift.is_over() { return none }
  from_folder(run, paper.web.length) - 2500.0 * run.seconds_since_end
}

fn from_folder(run: Run, place: Int) -> F64 {
  (F64(place + press_length) - run.travel()) * pixels_a_millimeter
}

fn mark(run: Run, span: Span, color: Str) -> Mark {
  to = min(span.to, run.shift.paper.web.length)
  Mark { from: from_folder(run, span.from), to: from_folder(run, to), color }
}

// Draws one thin slice of the sheet. `depth` goes from 0 at its near edge to 1 at its far one.
pub fn Sheet.draw_slice(self, pen: Pen, depth: F64) {
  if @end <= 0.0 { return }
  pen.line_width = 3
  color = if depth < 0.95 { ink.paper } else { ink.paper_shade }
  @draw_mark(pen, Mark { from: 0.0, to: @end, color })
  if 0.1 < depth < 0.9 and @end > 300.0 { @draw_print(pen, depth) }
  for mark in @marks { @draw_mark(pen, mark) }
  pen.set_line_dash(List<F64>())
}

fn Sheet.draw_mark(self, pen: Pen, mark: Mark) {
  pen.stroke_style = mark.color
  pen.set_line_dash([mark.to - mark.from, far])
  pen.line_dash_offset = -mark.from
  pen.stroke(@path)
}

fn Sheet.draw_print(self, pen: Pen, depth: F64) {
  page = F64(page_length) * pixels_a_millimeter
  pen.line_dash_offset = @travel.floor_mod(page)
  pen.stroke_style = ink.small_print
  ink_and_gaps = if depth < 0.5 { with_picture } else { all_type }
  pen.set_line_dash(ink_and_gaps + [page - ink_and_gaps.sum()])
  pen.stroke(@printed_path)
}

// The wheels that the web passes. A radius is negative if the path goes round it anticlockwise.
fn pulleys(run: Run) -> List<Wheel> {
  mouth = layout.folder_mouth
  var wheels: List<Wheel> = [
    pin(mouth.x, mouth.y),
    reversed(layout.last_guide),
    reversed(layout.second_guide),
    layout.dancer(run),
    reversed(layout.first_guide),
  ]

  source = reversed(layout.running_reel(run).wheel())
  brush = layout.brush(run)
  bend = heading(brush, source) - heading(reversed(layout.first_guide), brush)
  is_pressed = bend.sin() > 0.0 and source.center.x < layout.pivot.x
  if is_pressed { wheels.push(brush) }
  wheels.push(source)
  wheels
}

fn pin(x: F64, y: F64) -> Wheel { Wheel { center: at(x, y), radius: 0.0 } }

fn reversed(wheel: Wheel) -> Wheel { Wheel { ..wheel, radius: -wheel.radius } }

// The direction of a taut belt from one wheel to the next, in radians.
fn heading(from: Wheel, to: Wheel) -> F64 {
  (right, down) = (to.center.x - from.center.x, to.center.y - from.center.y)
  down.atan2(right) + ((from.radius - to.radius) / right.hypot(down)).clamp(-1.0, 1.0).asin()
}

fn thread(wheels: [Wheel]) -> Path2D {
  path = Path2D()
  for index, wheel in wheels {
    (before, after) = (max(index, 1), min(index + 1, wheels.size - 1))
    side = if wheel.radius < 0.0 { pi / 2.0 } else { -pi / 2.0 }
    arriving = heading(wheels[before - 1], wheels[before]) + side
    leaving = heading(wheels[after - 1], wheels[after]) + side
    path.arc(
      wheel.center.x,
      wheel.center.y,
      wheel.radius.abs(),
      arriving,
      leaving,
      wheel.radius < 0.0,
    )
  }

  path
}
