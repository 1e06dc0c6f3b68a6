// The rolls of paper, and the turret that holds them.
import browser
import ./ink { Pen, Point, at }
import ./layout { Reel, Wheel, full_radius, in_turns, pivot }
import ./room
import ../rules/roll { core_size }
import ../rules/spinner { patch_angle }
import ../rules/web { Span }
import ../run { Run }

pub fn draw_turret(pen: Pen, run: Run) {
  feet = [at(pivot.x + 62.0, room.floor), at(pivot.x - 62.0, room.floor)]
  ink.polygon(pen, [pivot.moved(-20.0, 0.0), pivot.moved(20.0, 0.0)] + feet, ink.dark_iron)
  pen.line_cap = :round
  ink.line(pen, [layout.arm_end(run, 1.0), layout.arm_end(run, -1.0)], 34.0, ink.iron)
  pen.line_cap = :butt
  for side in [1.0, -1.0] { ink.disc(pen, layout.arm_end(run, side), 8.0, ink.dark_iron) }
  ink.disc(pen, pivot, 30.0, ink.light_iron)
  ink.disc(pen, pivot, 10.0, ink.brass)
}

pub fn draw_slice(pen: Pen, reel: Reel, has_patch: Bool) {
  wheel = reel.wheel()
  is_creased = reel.roll.is_creased(reel.left - 1, reel.left)
  color = if reel.left == 0 {
    ink.cardboard
  } else if is_creased {
    "#c98f5e"
  } else {
    ink.paper_shade
  }

  ink.disc(pen, wheel.center, wheel.radius, color)
  if has_patch { draw_patch(pen, reel, 4.0) }
}

pub fn draw_face(pen: Pen, reel: Reel, has_patch: Bool) {
  wheel = reel.wheel()
  ink.disc(pen, wheel.center, wheel.radius, ink.paper_edge)
  for layer in 1..=9 {
    wound = Reel { ..reel, left: reel.roll.length * layer / 10 }
    if wound.left < reel.left { draw_layer(pen, wound.wheel()) }
  }

  for crease in reel.roll.creases {
    if crease.from < reel.left { draw_crease(pen, reel, crease) }
  }

  draw_core(pen, reel, wheel)
  if has_patch { draw_patch(pen, reel, 30.0) }
}

fn draw_layer(pen: Pen, layer: Wheel) { ink.ring(pen, layer.center, layer.radius, 1.0, "#d3c39c") }

// A creased stretch shows on the end of the roll as a zigzag ring.
fn draw_crease(pen: Pen, reel: Reel, crease: Span) {
  inner = Reel { ..reel, left: crease.from }.wheel()
  outer = Reel { ..reel, left: min(crease.to, reel.left) }.wheel()
  zigzag = List.filled_by(49, corner => {
    edge = if corner % 2 == 0 { inner } else { outer }
    edge.center.toward(reel.turns + F64(corner) / 48.0, edge.radius)
  })

  pen.line_join = :bevel
  ink.line(pen, zigzag, 2.0, ink.crease)
}

fn draw_core(pen: Pen, reel: Reel, wheel: Wheel) {
  core = full_radius * core_size

  // The mill's chalk mark shows that the roll is turning.
  mark = [reel.spindle, wheel.center.toward(reel.turns + 0.5, wheel.radius - 1.0)]
  ink.line(pen, mark, 3.0, "#b3a27b")
  ink.disc(pen, reel.spindle, core, ink.cardboard)
  ink.disc(pen, reel.spindle, core - 6.0, ink.dark_iron)
  for bolt in 0..3 {
    ink.disc(pen, reel.spindle.toward(reel.turns + F64(bolt) / 3.0, 8.0), 3.0, ink.brass)
  }
}

fn draw_patch(pen: Pen, reel: Reel, thickness: F64) {
  wheel = reel.wheel()
  radius = wheel.radius + 2.0 - thickness / 2.0
  ink.arc(
    pen,
    wheel.center,
    radius,
    reel.turns - in_turns(patch_angle),
    reel.turns,
    thickness,
    ink.patch,
  )
}
