// The state of the page: which edition is on the press, and whether it's running.
import ./button { Button }
import ./records
import ./rules/edition { Edition }
import ./run { Run }
import ./sound

pub type Phase = menu | playing | paused | report

// A slow frame is cut short to this, so that the press never leaps ahead of the player.
const longest_frame = 0.1

// It takes this long to take over a hold that a pause broke into, so that no click can end it.
const take_over_time = 500ms

// The end of a shift is left on show for this long, before the report or the next demonstration.
const closing_seconds = 2.5

pub var phase = Phase.menu
pub var run = demo_of(records.first_unscored() else :sunday)

// The edition's record as it stood before this shift was entered.
pub var best_before: Int? = none

var button = Button(Clock.monotonic())

pub live is_on_shift = @phase is :playing | :paused
pub live is_running = @phase == :playing and not @run.shift.is_over()

// Whether the button is down, to take over a hold that a pause broke into.
pub live is_taking_over = @phase == :paused and @button.is_down()

pub live can_clock_off = @phase == :paused and @run.shift.can_clock_off()

fn new_seed() -> Int { Random.below(1_000_000_000) }

fn demo_of(edition: Edition) -> Run { Run(edition, new_seed(), is_demo: true) }

pub fn show_menu(edition: Edition) {
  @run = demo_of(edition)
  @phase = :menu
}

pub fn start(edition: Edition) {
  @run = Run(edition, new_seed())
  sound.switch_on()
  @button = Button(Clock.monotonic())
  @phase = :playing

  // On a small screen, the player may have scrolled down to reach the button.
  Window.scroll_into_view("masthead")
}

pub fn advance(frame_seconds: F64) {
  seconds = frame_seconds.min_ignoring_nan(longest_frame)
  match @phase {
    :paused => return
    :playing => play(seconds)
    :menu | :report => _ = @run.advance(seconds)
  }

  if @run.seconds_since_end < closing_seconds { return }
  if @phase == :menu { show_menu(@run.edition) } else { @phase = :report }
}

fn play(seconds: F64) {
  pages_before = @run.shift.paper.web.pages.size
  events = @run.advance(seconds)
  if events.has(:ended) { enter_result() }

  if @run.shift.paper.web.pages.size > pages_before { sound.cut_page(pages_before) }
  for event in events { sound.play(event, @run.shift) }
  sound.follow_motor(@run.shift)
}

fn enter_result() {
  @best_before = records.best(@run.edition)
  if @run.shift.score() is some(score) { records.enter(@run.edition, score) }
}

// A key or a pointer has come down on the button.
pub fn button_down(holder: Str) {
  if not (@is_running or @phase == :paused) { return }
  @button.add_holder(holder)
  match (@phase, @run.shift.is_held) {
    (:paused, false) => end_pause_with_hold()
    // A pause broke into this hold. `take_over_hold` carries on with it, if the button stays down.
    (:paused, true) => {}
    (_, false) => @run.hold()
    // The holder joins the hold that's under way.
    (_, true) => {}
  }
}

fn end_pause_with_hold() {
  @phase = :playing
  @button.end_pause(Clock.monotonic())
  @run.hold()
}

// This goes by the clock, since the time between two frames may have begun before the hold did.
task take_over_hold {
  run while @is_taking_over

  await sleep(take_over_time)
  @phase = :playing
}

pub fn button_up(holder: Str) {
  release = @button.lift(holder, @phase == :playing, Clock.monotonic()) else return
  @run.release(is_wary: release == :wary)
}

// A hold that's interrupted mustn't bring the brush down, so the shift waits just as it is.
pub fn pause() {
  if not (@is_running or @is_taking_over) { return }
  @phase = :paused
  @button.forget_holders()
  sound.stop_motor()
}

// The night is entered at once, since the player may not stay for the report.
pub fn clock_off() {
  if not @can_clock_off { return }
  @run.clock_off()
  enter_result()
  sound.play(:ended, @run.shift)

  // Time stands still in a pause, and it has to pass for the ending to show and the report to open.
  @phase = :playing
}

task pause_when_away {
  loop {
    await Window.wait_for(["blur", "visibilitychange"])
    pause()
  }
}
