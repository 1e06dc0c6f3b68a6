// The state of the page: which edition is on the press, and who is holding the button.
import ./records
import ./rules/edition { Edition }
import ./run { Run }
import ./sound

pub type Phase = menu | playing | paused | report

// A slow frame is cut short to this, so that the press never leaps ahead of the player.
const longest_frame = 0.1

// A click, or a double click, is taken to be over within this time.
const longest_click = 500ms

// The end of a shift is left on show for this long, before the report or the next demonstration.
const closing_seconds = 2.5

pub var phase = Phase.menu
pub var run = demo_of(records.first_unscored() else :sunday)

// The edition's record as it stood before this shift was entered.
pub var best_before: Int? = none

// The keys and pointers that are down. The button is let go when the last of them is.
var holders = Set<Text>()

// Whether the latest hold began by ending a pause. It's the same hold if it's taken over later.
var did_hold_end_pause = false

// When the press last started, or restarted from a pause that had no hold.
var started_at = Clock.monotonic()

pub live is_on_shift = @phase is :playing | :paused
pub live is_running = @phase == :playing and not @run.shift.is_over()

// Whether the button is down, to take over a hold that a pause broke into.
pub live is_taking_over = @phase == :paused and not @holders.is_empty()

pub live can_clock_off = @phase == :paused and @run.shift.can_clock_off()

fn new_seed() -> Int { Random.below(1_000_000_000) }

fn demo_of(edition: Edition) -> Run { Run(edition, new_seed(), is_demo: true) }

pub fn show_menu(edition: Edition) {
  @run = demo_of(edition)
  @phase = :menu
}

pub fn start(edition: Edition) {
  @run = Run(edition, new_seed())
  @holders = Set<Text>()
  sound.switch_on()
  set_going()

  // On a small screen, the player may have scrolled down to reach the button.
  Window.scroll_into_view("masthead")
}

fn set_going() {
  @phase = :playing
  @started_at = Clock.monotonic()
}

pub fn advance(frame_seconds: F64) {
  seconds = frame_seconds.min_ignoring_nan(longest_frame)
  match @phase {
    :paused => return
    :playing => play(seconds)
    :menu | :report => _ = @run.advance(seconds)
  }

  if @run.seconds_since_end < closing_seconds { return }
  if @phase == :menu { show_menu(@run.edition) } else { @phase = :report }
}

fn play(seconds: F64) {
  pages_before = @run.shift.paper.web.pages.size
  events = @run.advance(seconds)
  if events.has(:ended) { enter_result() }

  if @run.shift.paper.web.pages.size > pages_before { sound.cut_page(pages_before) }
  for event in events { sound.play(event, @run.shift) }
  sound.follow_motor(@run.shift)
}

fn enter_result() {
  @best_before = records.best(@run.edition)
  if @run.shift.score() is some(score) { records.enter(@run.edition, score) }
}

pub fn press(holder: Str) {
  if not (@is_running or @phase == :paused) { return }
  @holders.add(holder)

  // This press joins the hold that's under way, or takes over one that a pause broke into.
  if @run.shift.is_held { return }

  @did_hold_end_pause = @phase == :paused
  if @did_hold_end_pause { set_going() }
  @run.hold()
}

// This goes by the clock, since the time between two frames may have begun before the press did.
task take_over_hold {
  run while @is_taking_over

  await sleep(longest_click)
  @phase = :playing
}

pub fn let_go(holder: Str) {
  if not @holders.has(holder) { return }
  @holders.swap_remove(holder)
  if not @holders.is_empty() or @phase != :playing { return }

  // The player may only have meant to start the press, with one click or with a double click.
  @run.release(is_wary: @did_hold_end_pause or Clock.monotonic() - @started_at < longest_click)
}

// A hold that's interrupted mustn't bring the brush down, so the shift waits just as it is.
pub fn pause() {
  if not (@is_running or @is_taking_over) { return }
  @phase = :paused
  @holders = Set<Text>()
  sound.stop_motor()
}

// The night is entered at once, since the player may not stay for the report.
pub fn clock_off() {
  if not @can_clock_off { return }
  @run.clock_off()
  enter_result()
  sound.play(:ended, @run.shift)
  @phase = :playing
}

task pause_when_away {
  loop {
    await Window.wait_for(["blur", "visibilitychange"])
    pause()
  }
}
