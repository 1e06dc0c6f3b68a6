// These read the drawing back, a pixel at a time.
import test_tabs { BrowserTab, becomes_true, css, wait }
import ./helpers { make_join, open_game, scuff, start_monday, wait_for_cue, wait_for_green }
import ./picture/ink
import ./picture/room

with test_tabs

// The color at a place in the picture, written as it is in ink.stet.
fn color(tab: BrowserTab, x: F64, y: F64) -> Text {
  scale = tab.bounding_box(css("canvas")).height / room.height
  pixel = tab.color_at(css("canvas"), x * scale, y * scale)
  "#{pixel.r.hex(2)}{pixel.g.hex(2)}{pixel.b.hex(2)}"
}

// The arc has a radius of 110 around the fresh roll's spindle, which is at (368, 403).
fn arc_color(tab: BrowserTab) -> Text { color(tab, 290.5, 325.5) }

test "the arc is amber, then green and then red as the roll speeds up" {
  tab = start_monday()
  tab.key_down("space")
  wait(1s)
  expect arc_color(tab) == ink.caution
  wait(3s)
  expect arc_color(tab) == ink.safe
  wait(3500ms)
  expect arc_color(tab) == ink.danger
}

test "the patch is drawn in the arc whenever the button lights up" {
  tab = start_monday()
  tab.key_down("space")
  wait_for_green(tab)
  places = List.filled_by(13, step => ink.at(368.0, 403.0).toward(0.04 - F64(step) / 30.0, 82.0))
  expect places.any(place => color(tab, place.x, place.y) == ink.patch)
}

// The strip shows 28.8 m in 620 pixels, and ends at 650. After five seconds the roll has 18 m left,
// which starts at 262. Spinning up takes 14.2 m, so the flag stands at 344.
test "the strip shows the paper that's left, and where the fresh roll would be up to speed" {
  tab = start_monday()
  wait(5s)
  expect [230.0, 300.0, 640.0].map(x => color(tab, x, 50.0)) == [ink.unlit, ink.paper, ink.paper]
  expect color(tab, 344.0, 50.0) == ink.safe
  wait(1500ms)
  expect color(tab, 344.0, 50.0) == ink.danger
}

fn pale_places_on_the_floor(tab: BrowserTab) -> Int {
  List.filled_by(20, step => color(tab, 20.0 + 8.0 * F64(step), 560.0)).count(seen => seen > "#80")
}

test "a break fills the room with ribbons" {
  set_time_limit(120s)
  tab = start_monday()
  expect pale_places_on_the_floor(tab) == 0
  wait_for_cue(tab, "The old roll has run out!")
  wait(2s)
  expect pale_places_on_the_floor(tab) >= 5
}

// The dial is at (368, 144). The roll matches the press after 3.9 seconds.
test "the needle comes upright at the speed of the press" {
  tab = start_monday()
  tab.key_down("space")
  wait(2s)
  expect color(tab, 368.0, 124.0) == ink.panel
  wait(1900ms)
  expect becomes_true(200ms, () => color(tab, 368.0, 124.0) == "#ffffff")
}

// Tuesday's paper takes 860 N, or 645 N where it's creased, which is at least its last 4 m. On the
// scale those are at heights of 362 and 397.
test "creases show on the strip, and bring the red zone down when they reach the brush" {
  tab = open_game()
  tab.click(css(".week button", showing: "Evening Echo"))
  tab.click("Start the press")
  wait(1s)
  expect [355.0, 370.0].map(y => color(tab, 652.0, y)) == [ink.danger, ink.panel]
  expect color(tab, 640.0, 42.0) == ink.paper
  wait(8200ms)
  expect [390.0, 405.0].map(y => color(tab, 652.0, y)) == [ink.danger, ink.panel]
  expect color(tab, 640.0, 42.0) == "#e8b88a"
}

// At nine copies a second, the first bundle of fifty is tied before six seconds are up.
test "the bundles grow with the count" {
  tab = start_monday()
  wait(2s)
  expect color(tab, 1060.0, 556.0) != ink.paper
  wait(6s)
  expect color(tab, 1060.0, 556.0) == ink.paper
  expect color(tab, 1154.0, 581.0) != ink.paper
}

// Of the 58 pages that are cut in 6.5 seconds, 12 are spoiled. So there's no second bundle yet.
test "spoiled pages stay out of the bundles" {
  tab = start_monday()
  scuff(tab, 6)
  wait(3500ms)
  expect color(tab, 1106.0, 581.0) != ink.paper
  wait(1500ms)
  expect color(tab, 1106.0, 581.0) == ink.paper
}

// What the labels say is read in counts.tests, which keeps them off the canvas.
test "the labels are really drawn" {
  tab = start_monday()
  wait(200ms)
  across_the_folder = List.filled_by(40, step => color(tab, 1000.0 + 2.0 * F64(step), 366.0))
  expect across_the_folder.has(ink.paper) and across_the_folder.has(ink.panel)
}

// At the speed of Monday's press, 1.44 m of a 4 m roll passes while the brush is down.
test "the arc is as long as the brush's reach" {
  tab = start_monday()
  tab.key_down("space")
  wait(4s)
  spindle = ink.at(368.0, 403.0)
  (inside, outside) = (spindle.toward(-0.345, 110.0), spindle.toward(-0.375, 110.0))
  expect color(tab, inside.x, inside.y) == ink.safe
  expect color(tab, outside.x, outside.y) != ink.safe
}

// After 9.8 seconds the old roll has 0.72 m left, and the fresh one will turn 0.73 m in that time.
test "the arc shrinks as the old roll runs out, and a patch that's too late lights nothing" {
  tab = start_monday()
  wait(5500ms)
  tab.key_down("space")
  wait(4300ms)
  spindle = ink.at(368.0, 403.0)
  (inside, outside) = (spindle.toward(-0.165, 110.0), spindle.toward(-0.195, 110.0))
  expect color(tab, inside.x, inside.y) == ink.safe
  expect color(tab, outside.x, outside.y) != ink.safe

  // With more paper, the brush would reach this far.
  too_late = spindle.toward(-0.35, 82.0)
  expect color(tab, too_late.x, too_late.y) == ink.patch
  expect tab.count(css(".big-button.lit")) == 0
  tab.key_up("space")
  wait_for_cue(tab, "The old roll has run out!")
}

test "the dancer hangs at its resting height, and drops when the paper has gone" {
  tab = start_monday()
  wait(1s)
  expect color(tab, 570.0, 436.0) == ink.steel
  wait_for_cue(tab, "The old roll has run out!")
  expect color(tab, 570.0, 436.0) != ink.steel and color(tab, 570.0, 500.0) == ink.steel
}

fn is_pink_entering_the_press(tab: BrowserTab) -> Bool {
  List.filled_by(8, step => color(tab, 650.0 + 18.0 * F64(step), 255.0)).has(ink.patch)
}

test "a join can be seen going through the press" {
  tab = start_monday()
  make_join(tab)
  expect not is_pink_entering_the_press(tab)
  expect becomes_true(1500ms, () => is_pink_entering_the_press(tab))
}
