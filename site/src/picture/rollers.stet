// The brush, the dancer, the guides and the printing cylinders.
import browser
import ./ink { Pen, Point, at }
import ./layout { Wheel, first_guide, last_guide, second_guide, web_height }
import ./room
import ../rules/roll { girth }
import ../run { Run }

// `direction` is 1 for a roller that turns clockwise, and -1 for one that turns the other way.
pub data Roller {
  wheel: Wheel,
  direction: F64,
  face: Text = ink.steel,
  barrel: Text = ink.dark_steel,
}

pub fn all(run: Run) -> List<Roller> {
  var rollers: List<Roller> = [
    Roller { wheel: first_guide, direction: 1.0 },
    Roller { wheel: second_guide, direction: 1.0 },
    Roller { wheel: last_guide, direction: 1.0 },
    Roller { wheel: layout.dancer(run), direction: -1.0, face: ink.brass, barrel: "#96702a" },
    Roller { wheel: layout.brush(run), direction: -1.0, face: "#d9614c", barrel: "#8a372c" },
  ]

  rollers.append(printing_unit(1.0, "#2fa8d5"))
  rollers.append(printing_unit(-1.0, "#f2c230"))
  rollers
}

// Three cylinders print one side of the web. Each drives the next, and the last is wet with ink.
fn printing_unit(side: F64, color: Str) -> List<Roller> {
  blanket = Wheel { center: at(830.0, web_height + side * 43.0), radius: 41.0 }
  plate = Wheel { center: blanket.center.moved(-62.0, side * 46.0), radius: 36.0 }
  inker = Wheel { center: plate.center.moved(38.0, side * 41.0), radius: 20.0 }
  [
    Roller { wheel: blanket, direction: side, face: "#d9614c", barrel: "#8a372c" },
    Roller { wheel: plate, direction: -side },
    Roller { wheel: inker, direction: side, face: color, barrel: ink.print },
  ]
}

pub fn Roller.draw_slice(self, pen: Pen) {
  ink.disc(pen, @wheel.center, @wheel.radius - 1.0, @barrel)
}

pub fn Roller.draw_face(self, pen: Pen, run: Run) {
  Wheel { center, radius } = @wheel
  ink.disc(pen, center, radius - 1.0, @face)
  ink.ring(pen, center, radius * 0.72, 1.5, @barrel)

  // At their true speed the small rollers would only flicker.
  turns = @direction * run.travel() / F64(girth) * layout.full_radius / max(radius, 40.0)
  for hole in 0..3 {
    ink.disc(pen, center.toward(turns + F64(hole) / 3.0, radius * 0.42), radius * 0.15, @barrel)
  }
}

// The ironwork that the rollers are mounted on, at the far side of the web.
pub fn draw_frames(pen: Pen, run: Run) {
  ink.line(pen, [first_guide.center, at(700.0, first_guide.center.y)], 20.0, ink.dark_iron)
  ink.line(pen, [last_guide.center, layout.folder_mouth.moved(-14.0, 30.0)], 14.0, ink.dark_iron)
  brush = layout.brush(run).center
  ink.line(pen, [at(brush.x, 0.0), brush], 8.0, ink.dark_steel)
  ink.box(pen, at(688.0, 104.0), 196.0, room.floor - 104.0, ink.dark_iron, rounding: 26.0)
  ink.box(pen, at(698.0, 114.0), 176.0, 330.0, "#123033", rounding: 18.0)
}

pub fn draw_spring(pen: Pen, run: Run) {
  axle = layout.dancer(run).center
  (top, bottom) = (axle.y + 36.0, room.floor - 12.0)
  var coil: List<Point> = [axle, at(axle.x, top)]
  for bend in 0..12 {
    across = if bend % 2 == 0 { 13.0 } else { -13.0 }
    coil.push(at(axle.x + across, ink.mix(top, bottom, (F64(bend) + 0.5) / 12.0)))
  }

  coil.push(at(axle.x, bottom))
  pen.line_join = :round
  ink.line(pen, coil, 3.5, ink.steel)
  ink.disc(pen, axle, 5.0, ink.steel)
  ink.box(pen, at(axle.x - 52.0, bottom), 104.0, 12.0, ink.iron)
}
