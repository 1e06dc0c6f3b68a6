// Draws one frame.
import browser
import ./delivery
import ./gauges
import ./ink { Pen }
import ./layout
import ./reels
import ./ribbons
import ./rollers
import ./room
import ./send_off
import ./sheet { Sheet }
import ./strip
import ../run { Run }

// The machine gets its depth from being drawn as thin slices, from the far side to the near one.
// That way each part hides just what it should, wherever the turret has carried it.
const slices = 13
const far_side = ink.at(26.0, -18.0)

// The picture always fills the canvas's height. A narrow canvas shows only the reel stand.
pub fn draw(pen: Pen, run: Run) {
  scale = F64(pen.canvas.height) / room.height
  pen.set_transform(scale, 0, 0, scale, 0, 0)
  room.draw(pen)
  draw_machine(pen, run)
  delivery.draw(pen, run)
  gauges.draw(pen, run)
  strip.draw(pen, run.shift, run.flag())
  send_off.draw(pen, run)
  if run.shift.is_wrecked() { ribbons.draw(pen, run.seconds_since_end) }
  room.draw_floor(pen)
}

fn at_depth(pen: Pen, depth: F64, paint: fn()) {
  pen.save()
  pen.translate(far_side.x * depth, far_side.y * depth)
  paint()
  pen.restore()
}

fn draw_machine(pen: Pen, run: Run) {
  at_depth(pen, 1.0, () => {
    reels.draw_turret(pen, run)
    rollers.draw_frames(pen, run)
  })

  (running, fresh) = (layout.running_reel(run), layout.fresh_reel(run))
  stub = send_off.falling_stub(run)
  (sheet, all_rollers) = (Sheet(run), rollers.all(run))
  for slice in reverse 0..=slices {
    depth = F64(slice) / F64(slices)
    at_depth(pen, depth, () => {
      if stub is some(reel) { reels.draw_slice(pen, reel, false) }
      reels.draw_slice(pen, running, false)
      if fresh is some(reel) { reels.draw_slice(pen, reel, true) }
      for roller in all_rollers { roller.draw_slice(pen) }
      sheet.draw_slice(pen, depth)
    })
  }

  if stub is some(reel) { reels.draw_face(pen, reel, false) }
  reels.draw_face(pen, running, false)
  if fresh is some(reel) { reels.draw_face(pen, reel, true) }
  for roller in all_rollers { roller.draw_face(pen, run) }
  rollers.draw_spring(pen, run)
}
