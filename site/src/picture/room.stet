// The pressroom at night.
import browser
import ./ink { Pen, Point, at, scatter }

pub const width = 1200.0
pub const height = 620.0
pub const floor = 584.0

pub fn draw(pen: Pen) {
  wall = pen.create_linear_gradient(0, 0, 0, floor)
  wall.add_color_stop(0, ink.night)
  wall.add_color_stop(1, "#22344f")
  pen.fill_style = wall
  pen.fill_rect(0, 0, width, height)

  draw_bricks(pen)
  for number in 0..3 {
    draw_window(pen, at(720.0 + 160.0 * F64(number), 30.0), number)
  }

  for x in [130.0, 575.0] { draw_lamp(pen, at(x, 132.0)) }
  ink.box(pen, at(0.0, floor - 26.0), width, 26.0, "#18253b")
}

// The floor's front edge is drawn after the machine, since new rolls come up from behind it.
pub fn draw_floor(pen: Pen) {
  ink.box(pen, at(0.0, floor), width, height - floor, ink.panel)
  ink.box(pen, at(0.0, floor), width, 3.0, "#3a4d6b")
}

fn draw_bricks(pen: Pen) {
  pen.fill_style = "rgb(150 175 220 / 0.045)"
  for brick in 0..110 {
    row = (scatter(brick, 1) * 30.0).floor()
    column = (scatter(brick, 2) * 26.0).floor() + row.floor_mod(2.0) / 2.0
    pen.fill_rect(column * 46.0, row * 18.0, 43, 15)
  }
}

fn draw_window(pen: Pen, corner: Point, number: Int) {
  sky = pen.create_linear_gradient(0, corner.y, 0, corner.y + 190.0)
  sky.add_color_stop(0, "#1d3460")
  sky.add_color_stop(1, "#7a5f86")
  pen.fill_style = sky
  pen.begin_path()
  pen.round_rect(corner.x, corner.y, 120, 190, [60.0, 60.0, 0.0, 0.0])
  pen.fill()
  if number == 2 { ink.disc(pen, corner.moved(82.0, 44.0), 13.0, "#f3ead0") }

  for tower in 0..5 {
    draw_tower(pen, corner.moved(24.0 * F64(tower), 190.0), number * 5 + tower)
  }

  for across in [40.0, 80.0] {
    ink.box(pen, corner.moved(across - 1.5, 0.0), 3.0, 190.0, ink.night)
  }

  for down in [62.0, 126.0] { ink.box(pen, corner.moved(0.0, down), 120.0, 3.0, ink.night) }
  ink.box(pen, corner.moved(-6.0, 190.0), 132.0, 7.0, "#2b3d5c")
}

fn draw_tower(pen: Pen, foot: Point, number: Int) {
  tall = 34.0 + 62.0 * scatter(number, 3)
  ink.box(pen, foot.moved(0.0, -tall), 24.0, tall, "#182441")
  pen.fill_style = "#e8c170"
  for light in 0..3 {
    x = foot.x + 4.0 + 6.0 * F64(light)
    pen.fill_rect(x, foot.y - 8.0 - (tall - 16.0) * scatter(number, light + 4), 3, 4)
  }
}

fn draw_lamp(pen: Pen, bulb: Point) {
  glow = pen.create_linear_gradient(0, bulb.y, 0, floor)
  glow.add_color_stop(0, "rgb(255 214 140 / 0.2)")
  glow.add_color_stop(1, "rgb(255 214 140 / 0)")
  pen.fill_style = glow
  pen.begin_path()
  for (across, y) in [(-22.0, bulb.y), (22.0, bulb.y), (190.0, floor), (-190.0, floor)] {
    pen.line_to(bulb.x + across, y)
  }

  pen.fill()
  ink.line(pen, [at(bulb.x, 0.0), bulb], 2.0, "#060a12")
  ink.disc(pen, bulb, 8.0, "#ffe9b8")
  shade = [(-26.0, 0.0), (-8.0, -18.0), (8.0, -18.0), (26.0, 0.0)]
  ink.polygon(pen, shade.map(((right, down)) => bulb.moved(right, down)), ink.iron)
}
