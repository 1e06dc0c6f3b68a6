// These read the drawing back, a pixel at a time.
import test_tabs { BrowserTab, becomes_true, wait }
import ./helpers {
  arc_color, color, is_lit, make_join, numbers_in, open_game, scuff, start_edition, start_monday,
  wait_for_cue, wait_for_green, wait_for_report,
}
import ./picture/ink

with test_tabs

test "the arc is amber, then green and then red as the roll speeds up" {
  tab = start_monday()
  tab.key_down("space")
  wait(1s)
  expect arc_color(tab) == ink.caution
  wait(3s)
  expect arc_color(tab) == ink.safe
  wait(3500ms)
  expect arc_color(tab) == ink.danger
}

test "the patch is drawn in the arc whenever the button lights up" {
  tab = start_monday()
  tab.key_down("space")
  wait_for_green(tab)
  places = List.filled_by(13, step => ink.at(368.0, 403.0).toward(0.04 - F64(step) / 30.0, 82.0))
  expect places.any(place => color(tab, place.x, place.y) == ink.patch)
}

// The strip shows 28.8 m in 620 pixels, and ends at 650. After five seconds the roll has 18 m left,
// which starts at 262. A second and a half later the core is at 379.
test "the strip shows the paper that's left, and a red flag at the core once it's too late" {
  tab = start_monday()
  wait(5s)
  expect [230.0, 300.0, 640.0].map(x => color(tab, x, 50.0)) == [ink.unlit, ink.paper, ink.paper]
  wait(1500ms)
  expect color(tab, 379.0, 50.0) == ink.danger
}

// After three seconds the roll has 25.2 m left. Any green that's lit 3.8 seconds later is fair.
test "the join is made on the paper where the green flag stood" {
  set_time_limit(120s)
  tab = start_monday()
  wait(3s)
  pole = List
      .filled_by(50, step => 270.0 + 2.0 * F64(step))
      .first_where(x => color(tab, x, 50.0) == ink.safe)
    else panic("there's no green flag")
  tab.key_down("space")
  wait(3800ms)
  wait_for_green(tab)
  tab.key_up("space")
  wait_for_cue(tab, "The old roll has run out!")
  wait_for_report(tab)
  [meters, tenths] = numbers_in(tab, "dialog tbody td:nth-child(4)") else panic("there's no stub")
  expect (F64(meters * 10 + tenths) / 10.0).is_near(25.2 - (650.0 - pole) * 28.8 / 620.0, 0.3)
}

fn pale_places_on_the_floor(tab: BrowserTab) -> Int {
  List.filled_by(20, step => color(tab, 20.0 + 8.0 * F64(step), 560.0)).count(seen => seen > "#80")
}

test "a break fills the room with ribbons" {
  set_time_limit(120s)
  tab = start_monday()
  expect pale_places_on_the_floor(tab) == 0
  wait_for_cue(tab, "The old roll has run out!")
  wait(2s)
  expect pale_places_on_the_floor(tab) >= 5
}

// The dial is at (368, 144). The roll matches the press after 3.9 seconds.
test "the needle comes upright at the speed of the press" {
  tab = start_monday()
  tab.key_down("space")
  wait(2s)
  expect color(tab, 368.0, 124.0) == ink.panel
  wait(1900ms)
  expect becomes_true(200ms, () => color(tab, 368.0, 124.0) == "#ffffff")
}

// Tuesday's paper takes 860 N, or 645 N where it's creased, which is at least its last 4 m. On the
// scale those are at heights of 362 and 397. On the dial, 93% is safe only for the stronger.
test "creases show on the strip, and narrow the gauges' safe zones when they reach the brush" {
  on_the_dial = ink.at(368.0, 144.0).toward(-0.105, 45.0)
  tab = start_edition(open_game(), "Evening Echo")
  wait(1s)
  expect [355.0, 370.0].map(y => color(tab, 652.0, y)) == [ink.danger, ink.panel]
  expect color(tab, 640.0, 42.0) == ink.paper
  expect color(tab, on_the_dial.x, on_the_dial.y) == "#1f9459"
  wait(8200ms)
  expect [390.0, 405.0].map(y => color(tab, 652.0, y)) == [ink.danger, ink.panel]
  expect color(tab, 640.0, 42.0) == "#e8b88a"
  expect color(tab, on_the_dial.x, on_the_dial.y) == ink.unlit
}

// Tuesday's creases reach at least 8 pixels beyond the fresh roll's core, whose radius is 21.
test "a roll's face is stained where it's creased, and nowhere else" {
  (title, is_creased) = each(("Evening Echo", true), ("Parish Gazette", false))
  tab = start_edition(open_game(), title)
  wait(200ms)
  stained = [26.0, 60.0].map(radius => {
    places = List.filled_by(24, step => ink.at(368.0, 403.0).toward(F64(step) / 24.0, radius))
    places.any(place => color(tab, place.x, place.y) == ink.creased_paper)
  })

  expect stained == [is_creased, false]
}

// At nine copies a second, the first bundle of fifty is tied before six seconds are up.
test "the bundles grow with the count" {
  tab = start_monday()
  wait(2s)
  expect color(tab, 1060.0, 556.0) != ink.paper
  wait(6s)
  expect color(tab, 1060.0, 556.0) == ink.paper
  expect color(tab, 1154.0, 581.0) != ink.paper
}

// Of the 58 pages that are cut in 6.5 seconds, 12 are spoiled. So there's no second bundle yet.
test "spoiled pages stay out of the bundles" {
  tab = start_monday()
  scuff(tab, 6)
  wait(3500ms)
  expect color(tab, 1106.0, 581.0) != ink.paper
  wait(1500ms)
  expect color(tab, 1106.0, 581.0) == ink.paper
}

// What the labels say is read in counts.tests, which keeps them off the canvas.
test "the labels are really drawn" {
  tab = start_monday()
  wait(200ms)
  across_the_folder = List.filled_by(40, step => color(tab, 1000.0 + 2.0 * F64(step), 366.0))
  expect across_the_folder.has(ink.paper) and across_the_folder.has(ink.panel)
}

// At the speed of Monday's press, 1.44 m of a 4 m roll passes while the brush is down.
test "the arc is as long as the brush's reach" {
  tab = start_monday()
  tab.key_down("space")
  wait(4s)
  spindle = ink.at(368.0, 403.0)
  (inside, outside) = (spindle.toward(-0.345, 110.0), spindle.toward(-0.375, 110.0))
  expect color(tab, inside.x, inside.y) == ink.safe
  expect color(tab, outside.x, outside.y) != ink.safe
}

// After 9.8 seconds the old roll has 0.72 m left, and the fresh one will turn 0.73 m in that time.
test "the arc shrinks as the old roll runs out, and a patch that's too late lights nothing" {
  tab = start_monday()
  wait(5500ms)
  tab.key_down("space")
  wait(4300ms)
  spindle = ink.at(368.0, 403.0)
  (inside, outside) = (spindle.toward(-0.165, 110.0), spindle.toward(-0.195, 110.0))
  expect color(tab, inside.x, inside.y) == ink.safe
  expect color(tab, outside.x, outside.y) != ink.safe

  // With more paper, the brush would reach this far.
  too_late = spindle.toward(-0.35, 82.0)
  expect color(tab, too_late.x, too_late.y) == ink.patch
  expect not is_lit(tab)
  tab.key_up("space")
  wait_for_cue(tab, "The old roll has run out!")
}

test "the dancer hangs at its resting height, and drops when the paper has gone" {
  tab = start_monday()
  wait(1s)
  expect color(tab, 570.0, 436.0) == ink.steel
  wait_for_cue(tab, "The old roll has run out!")
  expect color(tab, 570.0, 436.0) != ink.steel and color(tab, 570.0, 500.0) == ink.steel
}

fn is_pink_entering_the_press(tab: BrowserTab) -> Bool {
  List.filled_by(8, step => color(tab, 650.0 + 18.0 * F64(step), 255.0)).has(ink.patch)
}

test "a join can be seen going through the press" {
  tab = start_monday()
  make_join(tab)
  expect not is_pink_entering_the_press(tab)
  expect becomes_true(1500ms, () => is_pink_entering_the_press(tab))
}

fn has_pink_page(tab: BrowserTab, left_edge: F64) -> Bool {
  List
    .filled_by(30, spot => color(tab, left_edge + 9.0 * F64(spot % 5), 450.0 + 9.0 * F64(spot / 5)))
    .has(ink.patch)
}

// A join takes 1.8 seconds to reach the folder.
test "a page with a join in it flies to the bin, and not to the bundles" {
  set_time_limit(120s)
  tab = start_monday()
  make_join(tab)
  wait(1800ms)
  sightings = List.filled_by(8, _ => {
    wait(100ms)
    (has_pink_page(tab, 960.0), has_pink_page(tab, 1050.0))
  })

  expect sightings.any(((over_bin, _)) => over_bin)
  expect not sightings.any(((_, over_bundles)) => over_bundles)
}
