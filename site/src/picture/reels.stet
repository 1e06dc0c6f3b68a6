// The rolls of paper, and the turret that holds them.
import browser
import ./ink { Pen, Point, at, mix, scatter }
import ./layout { Reel, Wheel, full_radius, in_turns, pivot }
import ./room
import ../rules/roll { core_size }
import ../rules/spinner { patch_angle }
import ../rules/web { Span }
import ../run { Run }

pub fn draw_turret(pen: Pen, run: Run) {
  feet = [at(pivot.x + 62.0, room.floor), at(pivot.x - 62.0, room.floor)]
  ink.polygon(pen, [pivot.moved(-20.0, 0.0), pivot.moved(20.0, 0.0)] + feet, ink.dark_iron)
  pen.line_cap = :round
  ink.line(pen, [layout.arm_end(run, 1.0), layout.arm_end(run, -1.0)], 34.0, ink.iron)
  pen.line_cap = :butt
  for side in [1.0, -1.0] { ink.disc(pen, layout.arm_end(run, side), 8.0, ink.dark_iron) }
  ink.disc(pen, pivot, 30.0, ink.light_iron)
  ink.disc(pen, pivot, 10.0, ink.brass)
}

pub fn draw_slice(pen: Pen, reel: Reel, has_patch: Bool) {
  wheel = reel.wheel()
  is_creased = reel.roll.is_creased(reel.left - 1, reel.left)
  color = if reel.left == 0 {
    ink.cardboard
  } else if is_creased {
    "#c98f5e"
  } else {
    ink.paper_shade
  }

  ink.disc(pen, wheel.center, wheel.radius, color)
  if has_patch { draw_patch(pen, reel, 4.0) }
}

pub fn draw_face(pen: Pen, reel: Reel, has_patch: Bool) {
  wheel = reel.wheel()
  ink.disc(pen, wheel.center, wheel.radius, ink.paper_edge)
  for layer in 1..=9 {
    wound = Reel { ..reel, left: reel.roll.length * layer / 10 }
    if wound.left < reel.left { draw_layer(pen, wound.wheel()) }
  }

  for crease in reel.roll.creases {
    if crease.from < reel.left { draw_crease(pen, reel, crease) }
  }

  draw_core(pen, reel, wheel)
  if has_patch { draw_patch(pen, reel, 30.0) }
}

fn draw_layer(pen: Pen, layer: Wheel) { ink.ring(pen, layer.center, layer.radius, 1.0, "#d3c39c") }

// A creased stretch shows on the end of the roll as stained layers that no longer lie flat.
fn draw_crease(pen: Pen, reel: Reel, crease: Span) {
  inner = Reel { ..reel, left: crease.from }.wheel()
  outer = Reel { ..reel, left: min(crease.to, reel.left) }.wheel()
  middle = between(inner, outer, 0.5)
  thickness = outer.radius - inner.radius
  ink.ring(pen, middle.center, middle.radius, thickness, ink.creased_paper)

  // The wrinkles keep their places as the outer layers are unwound.
  whole = Reel { ..reel, left: crease.to }.wheel()
  layers = ((whole.radius - inner.radius) / 3.5).to_int_clamped(2, 8)
  pen.line_join = :round
  for number in 0..layers {
    layer = between(inner, whole, (F64(number) + 0.5) / F64(layers))
    if layer.radius < outer.radius - 1.0 { draw_wrinkles(pen, reel, layer, crease.from + number) }
  }
}

fn between(inner: Wheel, outer: Wheel, share: F64) -> Wheel {
  center =
    at(mix(inner.center.x, outer.center.x, share), mix(inner.center.y, outer.center.y, share))
  Wheel { center, radius: mix(inner.radius, outer.radius, share) }
}

// The folds are uneven in length, depth and spacing, since anything regular looks machined.
fn draw_wrinkles(pen: Pen, reel: Reel, layer: Wheel, pattern: Int) {
  for fold in 0..4 {
    item = pattern * 4 + fold
    start = reel.turns + scatter(pattern, 0) + (F64(fold) + 0.3 * scatter(item, 1)) / 4.0
    sweep = 0.12 + 0.12 * scatter(item, 2)
    ridge = List.filled_by(7, bend => {
      along = (F64(bend) + 0.8 * scatter(item, 10 + bend)) / 7.0
      layer.center.toward(
        start + sweep * along,
        layer.radius + 3.6 * (scatter(item, 20 + bend) - 0.5),
      )
    })

    ink.line(pen, ridge.map(point => point.moved(-0.7, -0.9)), 1.0, ink.paper)
    ink.line(pen, ridge, 0.6 + 0.7 * scatter(item, 3), ink.crease)
  }
}

fn draw_core(pen: Pen, reel: Reel, wheel: Wheel) {
  core = full_radius * core_size

  // The mill's chalk mark shows that the roll is turning.
  mark = [reel.spindle, wheel.center.toward(reel.turns + 0.5, wheel.radius - 1.0)]
  ink.line(pen, mark, 3.0, "#b3a27b")
  ink.disc(pen, reel.spindle, core, ink.cardboard)
  ink.disc(pen, reel.spindle, core - 6.0, ink.dark_iron)
  for bolt in 0..3 {
    ink.disc(pen, reel.spindle.toward(reel.turns + F64(bolt) / 3.0, 8.0), 3.0, ink.brass)
  }
}

fn draw_patch(pen: Pen, reel: Reel, thickness: F64) {
  wheel = reel.wheel()
  radius = wheel.radius + 2.0 - thickness / 2.0
  ink.arc(
    pen,
    wheel.center,
    radius,
    reel.turns - in_turns(patch_angle),
    reel.turns,
    thickness,
    ink.patch,
  )
}
