// Ways for a test to play the game on the page, or as a Run. rules/play.tests has those for a
// Shift.
import test_tabs { BrowserTab, becomes_true, css, open_blank_tab, open_tab, wait }
import ./picture/ink { Lettering, Pen, Point }
import ./picture/room
import ./rules/flag
import ./rules/shift { Shift }
import ./run { Run }

// Ten frames a second is the fewest at which the press still keeps time. Reduced motion keeps
// the report from spinning in, which it does in real time and not in the test's.
pub fn open_game() -> BrowserTab {
  tab = open_tab("/")
  tab.set_frame_rate(10)
  tab.set_reduced_motion(true)
  tab
}

pub fn open_with_saved(saved: Str) -> BrowserTab {
  tab = open_game()
  tab.store(:local, "flying-splice.records", saved)
  tab.reload()
  tab
}

pub fn open_at_size(width: Int, height: Int) -> BrowserTab {
  tab = open_game()
  tab.resize(width, height)
  tab
}

// A touch screen has to be there before the page loads.
pub fn open_on_touch_screen(width: Int, height: Int) -> BrowserTab {
  tab = open_blank_tab()
  tab.add_touch_screen()
  tab.visit("/")
  tab.set_frame_rate(10)
  tab.resize(width, height)
  tab
}

pub fn start_monday() -> BrowserTab {
  tab = open_game()
  tab.click("Start the press")
  tab
}

pub fn start_edition(tab: BrowserTab, title: Str) -> BrowserTab {
  tab.click(css(".week button", showing: title))
  tab.click("Start the press")
  tab
}

pub fn start_night() -> BrowserTab { start_night_in(open_game()) }

pub fn start_night_in(tab: BrowserTab) -> BrowserTab { start_edition(tab, "Night Run") }

// A frame at 200 a second is one tick, so this stops on the very tick.
pub fn wait_exactly(tab: BrowserTab, ms: Int) {
  wait(100ms * (ms / 100))
  tab.set_frame_rate(200)
  wait(5ms * (ms % 100 / 5))
  tab.set_frame_rate(10)
}

pub fn cue(tab: BrowserTab) -> Text { tab.texts(css(".cue")).join("") }

pub fn wait_for_cue(tab: BrowserTab, start: Str) {
  expect becomes_true(15s, () => cue(tab).starts_with(start))
}

pub fn is_lit(tab: BrowserTab) -> Bool { tab.count(css(".big-button.lit")) == 1 }

pub fn wait_for_green(tab: BrowserTab) { expect becomes_true(5s, () => is_lit(tab)) }

// Follows the page's own cues through one change of roll. It passes up a green that goes out
// within 3.7 seconds, which is too soon to be fair.
pub fn make_join(tab: BrowserTab) {
  wait_for_cue(tab, "Hold to spin up")
  join_at_once(tab)
  wait_for_cue(tab, "Stuck!")
}

// Holds from now, and lets go on the first green that's sure to be fair.
pub fn join_at_once(tab: BrowserTab) {
  tab.key_down("space")
  wait(3700ms)
  wait_for_green(tab)
  tab.key_up("space")
}

// Taps the button twice a second. The fresh roll doesn't move, so each tap only scuffs the sheet.
pub fn scuff(tab: BrowserTab, taps: Int) {
  for _ in 0..taps {
    wait(500ms)
    tab.press("space")
  }
}

// The printed, wasted, remaining and supplied paper that a part of the page shows.
pub fn account(tab: BrowserTab, within: Str) -> List<Text> {
  tab.texts(css("{within} .account dd"))
}

// The roll, the speed and the waste that a night's desk shows, each after its label.
pub fn standing(tab: BrowserTab) -> List<Text> { tab.texts(css(".standing :is(dt, dd)")) }

// The good copies that the desk shows.
pub fn copies(tab: BrowserTab) -> Int { numbers_in(tab, ".count p")[0] }

// Each edition's stars and best count on the menu, from Monday to Sunday.
pub fn records(tab: BrowserTab) -> List<Text> { tab.texts(css(".record")) }

pub fn wait_for_report(tab: BrowserTab) {
  expect becomes_true(20s, () => tab.count(css("dialog")) == 1)
}

pub fn print_monday(tab: BrowserTab) {
  for _ in 0..2 { make_join(tab) }
  wait_for_report(tab)
}

// Each run of digits in the first match, so that "12.3 m" gives 12 and 3.
pub fn numbers_in(tab: BrowserTab, selector: Str) -> List<Int> {
  spaced = tab.texts(css(selector))[0].bytes.map(byte => if byte.is_digit() { byte } else { ' ' })
  spaced.utf8_lossy().split(' ').list().filter_map(word => word.to_int())
}

// The color at a place in the picture, written as it is in ink.stet.
pub fn color(tab: BrowserTab, x: F64, y: F64) -> Text {
  scale = tab.bounding_box(css("canvas")).height / room.height
  pixel = tab.color_at(css("canvas"), x * scale, y * scale)
  "#{pixel.r.hex(2)}{pixel.g.hex(2)}{pixel.b.hex(2)}"
}

// The arc has a radius of 110 around the fresh roll's spindle, which is at (368, 403).
pub fn arc_color(tab: BrowserTab) -> Text { color(tab, 290.5, 325.5) }

// This takes the canvas's labels in place of drawing them, for `lettered_at` to read.
pub data Reader {}

pub Reader is Lettering {
  fn write(self, _pen: Pen, _text: Str, _place: Point) {}
}

// The latest label that was written at this place in the picture.
pub fn lettered_at(x: F64, y: F64) -> Text {
  latest = Lettering.write.calls.last_where(call => {
    call.args.place.x.round() == x and call.args.place.y.round() == y
  })

  latest?.args.text else panic("nothing has been lettered at ({x}, {y})")
}

pub fn dial_percent() -> Int {
  lettered_at(368.0, 166.0).strip_suffix("%")?.to_int() else panic("the dial has no speed")
}

// The flag's words, and the place of its pole, which is 52 pixels to their right.
pub fn drawn_flag() -> (Text, F64) {
  latest = Lettering.write.calls.last_where(call => call.args.place.y == 26.0)
    else panic("no flag has been drawn")
  (latest.args.text, latest.args.place.x + 52.0)
}

pub fn watch(edit run: Run, ticks: Int) {
  for _ in 0..ticks { _ = run.advance(0.005) }
}

fn is_fair_from_now(take shift: Shift) -> Bool {
  for _ in 0..50 {
    if not flag.is_pinned(shift) { return false }
    _ = shift.tick()
  }

  true
}

// Holds when the flag is this far from the core, lets go as the first fair green comes on, and
// stops when the join has held.
pub fn join_at_flag(edit run: Run, stub: Int) {
  while run.shift.stage is :loading(_) { watch(edit run, 1) }
  some(:join_here(at_flag)) = run.flag() else panic("the flag isn't green")
  watch(edit run, (at_flag - stub).ceil_div(run.shift.stride))
  run.hold()
  while not (flag.is_pinned(run.shift) and is_fair_from_now(run.shift)) {
    if run.shift.is_over() { panic("no fair green came") }
    watch(edit run, 1)
  }

  run.release()
  while run.shift.stage is :brushing(_) | :settling(_, _) { watch(edit run, 1) }
}

pub fn daring_night(seed: Int, joins: Int) -> Run {
  var run = Run(:sunday, seed)
  for _ in 0..joins { join_at_flag(edit run, 450) }
  run
}
