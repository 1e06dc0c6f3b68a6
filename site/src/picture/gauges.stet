// The speed dial, the arc that shows the brush's reach, and the tension scale.
import browser
import ./ink { Pen, at }
import ./layout { fresh_spindle, full_radius, in_turns }
import ../rules/dancer { Band }
import ../rules/join { Join, clean_slip }
import ../rules/shift { Shift, Signal }
import ../rules/spinner { full_pace }
import ../run { Run }

const dial = at(fresh_spindle.x, 144.0)
const dial_radius = 56.0

table color_of(signal: Signal) -> Str {
  :slow    => ink.caution
  :matched => ink.safe
  :fast    => ink.danger
}

table word_for(signal: Signal) -> Str {
  :slow    => "SLOW"
  :matched => "SAFE"
  :fast    => "FAST"
}

pub fn draw(pen: Pen, run: Run) {
  draw_dial(pen, run.shift)
  draw_reach(pen, run.shift)
  draw_tension(pen, run.shift)
}

// The gauges stay on a join while it settles and after it tears, so that the player can see how
// they did. Clocking off clears them.
fn join_on_show(shift: Shift) -> Join? {
  if shift.stage is :clocked_off(_) { none } else { shift.unheld_join() }
}

// A match is straight up. Most of the dial goes to the speeds near it.
fn needle_turns(pace: Int) -> F64 {
  share = F64(pace) / F64(full_pace)
  if share < 0.82 { ink.mix(-0.37, -0.27, share / 0.82) } else { min((share - 1.0) * 1.5, 0.37) }
}

fn draw_dial(pen: Pen, shift: Shift) {
  ink.disc(pen, dial, dial_radius + 5.0, ink.brass)
  ink.disc(pen, dial, dial_radius, ink.panel)
  ink.arc(pen, dial, dial_radius - 11.0, -0.37, 0.37, 12.0, ink.unlit)

  var pace = 0
  if join_on_show(shift) is some(join) {
    draw_band(pen, dancer.safe_band(join.strength, join.bulge))
    pace = full_pace - join.slip
  }

  if shift.signal() is some(signal) and shift.paper.fresh_roll() is some(fresh) {
    draw_band(pen, shift.safe_band(fresh))
    ink.label(pen, word_for(signal), dial.moved(0.0, 41.0), 13, color_of(signal))
    pace = shift.spinner.surface_pace(fresh, shift.spinner.angle)
  }

  ink.label(pen, "{(pace + 50) / 100}%", dial.moved(0.0, 22.0), 19, ink.paper)
  turns = needle_turns(pace)
  tip = dial.toward(turns, dial_radius - 1.0)
  ink.polygon(pen, [tip, dial.toward(turns + 0.25, 4.5), dial.toward(turns - 0.25, 4.5)], "#ffffff")
  ink.disc(pen, dial, 6.0, ink.brass)
}

// The pale middle of the band is where a join smudges nothing.
fn draw_band(pen: Pen, band: Band) {
  draw_range(pen, band.slowest, band.fastest, "#1f9459")
  draw_range(pen, max(band.slowest, full_pace - clean_slip), full_pace + clean_slip, "#a9ffd0")
}

fn draw_range(pen: Pen, slowest: Int, fastest: Int, color: Str) {
  ink.arc(pen, dial, dial_radius - 11.0, needle_turns(slowest), needle_turns(fastest), 12.0, color)
}

// If any of the patch is in this arc when the button is let go, it will meet the brush.
fn draw_reach(pen: Pen, shift: Shift) {
  signal = shift.signal() else return
  reach = shift.reach() else return
  (from, to) = (-in_turns(reach.farthest), -in_turns(reach.nearest))
  color = color_of(signal)
  width = if shift.is_safe_to_release() { 11.0 } else { 6.0 }

  ink.arc(pen, fresh_spindle, full_radius + 14.0, from, to, width, color)
  gate = [full_radius + 4.0, full_radius + 22.0].map(out => fresh_spindle.toward(to, out))
  ink.line(pen, gate, 4.0, color)
}

// The red zone starts at the strength of the paper that's about to be joined, or just has been.
fn draw_tension(pen: Pen, shift: Shift) {
  x = 652.0
  (top, bottom) = (layout.dancer_height(1150), layout.dancer_height(0))
  ink.box(pen, at(x - 8.0, top - 4.0), 16.0, bottom - top + 8.0, ink.panel, rounding: 8.0)
  ink.label(pen, "PULL", at(x, bottom + 18.0), 12, ink.steel)

  limit = layout.dancer_height(strength_shown(shift))
  ink.box(pen, at(x - 4.0, top), 8.0, limit - top, ink.danger)
  level = layout.dancer_height(shift.tension())
  ink.box(pen, at(x - 4.0, level), 8.0, bottom - level, ink.brass)
  ink.polygon(
    pen,
    [at(x - 8.0, level), at(x - 20.0, level - 7.0), at(x - 20.0, level + 7.0)],
    ink.brass,
  )
}

fn strength_shown(shift: Shift) -> Int {
  if join_on_show(shift) is some(join) { return join.strength }
  fresh = shift.paper.fresh_roll() else return shift.paper.running_roll().strength
  shift.strength_ahead(fresh)
}
