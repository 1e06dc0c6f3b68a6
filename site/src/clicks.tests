// A click that isn't meant as a move mustn't cost the player anything.
import test_tabs { BrowserTab, becomes_true, css, wait }
import ./helpers {
  Reader, account, cue, dial_percent, is_lit, open_game, start_edition, start_monday, start_night,
  wait_for_cue, wait_for_green,
}
import ./picture/ink { Lettering }

with test_tabs, Lettering = Reader {}

fn stop_while_held(tab: BrowserTab) {
  tab.press("escape")
  tab.key_up("space")
}

test "a click on a press that was stopped during a hold loses nothing" {
  set_time_limit(120s)
  tab = start_monday()
  wait(3s)
  tab.key_down("space")
  wait(1s)
  stop_while_held(tab)
  stopped_at = account(tab, ".desk")

  tab.point_at(css("canvas"), 300.0, 300.0)
  tab.pointer_down()
  wait(100ms)
  tab.pointer_up()
  wait(2s)
  expect tab.is_visible("Press stopped") and account(tab, ".desk") == stopped_at

  tab.key_down("space")
  wait(499ms)
  expect tab.is_visible("Keep holding…") and account(tab, ".desk") == stopped_at
  wait(1ms)
  expect not tab.is_visible("Press stopped")
  wait(200ms)
  expect account(tab, ".desk") != stopped_at
  wait_for_green(tab)
  tab.key_up("space")
  wait_for_cue(tab, "The join held.")
}

// Enter comes first, since it needs the button to have kept the focus.
type Control = enter | space | picture | button | finger

fn push(tab: BrowserTab, control: Control) {
  match control {
    :enter | :space => tab.key_down(control.name)
    :finger => tab.finger_down(css("canvas"), 300.0, 300.0)
    :picture | :button => {
      tab.point_at(css(if control == :picture { "canvas" } else { ".big-button" }), 40.0, 40.0)
      tab.pointer_down()
    }
  }
}

fn lift(tab: BrowserTab, control: Control) {
  match control {
    :enter | :space => tab.key_up(control.name)
    :finger => tab.finger_up()
    :picture | :button => tab.pointer_up()
  }
}

fn click_for(tab: BrowserTab, control: Control, time: Duration) {
  push(tab, control)
  wait(time)
  lift(tab, control)
}

// The clicks follow one another at once, so that they'd be caught if they added up.
test "no short click changes anything on a press that was stopped during a hold" {
  set_time_limit(120s)
  tab = start_monday()
  tab.key_down("space")
  if each(false, true) { wait_for_green(tab) } else { wait(1s) }
  stop_while_held(tab)
  stopped = tab.screen()
  for control in Control.all {
    for time in [0ms, 250ms, 499ms] {
      click_for(tab, control, time)
      expect tab.screen() == stopped
    }
  }

  wait(1s)
  expect tab.screen() == stopped
}

// Each control has a new shift, since all their clicks together would spin the roll up to a green.
test "any other pause ends at once, and no short click that ends it brings the brush down" {
  set_time_limit(120s)
  tab = start_monday()
  for control in Control.all {
    set_going(tab, false)
    for time in [0ms, 499ms] {
      tab.press("escape")
      expect tab.is_visible("Press stopped")
      click_for(tab, control, time)
      expect not tab.is_visible("Press stopped") and cue(tab).starts_with("Wait.")
    }
  }
}

// The page may never hear that the finger has lifted, so it mustn't go on counting.
test "the press stays stopped if the hold that's taking over is interrupted too" {
  tab = start_monday()
  tab.key_down("space")
  wait(1s)
  stop_while_held(tab)
  stopped = tab.screen()
  push(tab, :finger)
  wait(300ms)
  expect tab.is_visible("Keep holding…")
  match each("touch", "tab", "escape") {
    "touch" => tab.cancel_touch()
    "tab" => {
      tab.hide()
      tab.show()
    }
    else => tab.press("escape")
  }

  wait(1s)
  expect tab.screen() == stopped
}

test "a second control neither hurries nor delays the hold that's taking over" {
  tab = start_monday()
  tab.key_down("space")
  wait(1s)
  stop_while_held(tab)
  tab.key_down("space")
  wait(200ms)
  click_for(tab, :picture, 100ms)
  wait(199ms)
  expect tab.is_visible("Keep holding…")
  wait(1ms)
  expect tab.is_visible("Let go to join")
}

test "a shift that's given up during that half second stays given up" {
  tab = start_monday()
  tab.key_down("space")
  stop_while_held(tab)
  tab.key_down("space")
  tab.click("Give up this shift")
  wait(1s)
  tab.key_up("space")
  expect tab.is_visible("Start the press") and cue(tab).starts_with("Wait.")
}

// Nothing that's said of the brush, whether it's down or has missed, may show meanwhile.
fn expect_no_brush(tab: BrowserTab, steps: fn()) {
  always(() => not cue(tab).contains("brush"), steps)
}

test "a double click on Start wastes no paper" {
  set_time_limit(120s)
  tab = open_game()
  expect_no_brush(tab, () => {
    tab.double_click("Start the press")
    wait(4s)
  })

  expect account(tab, ".desk") == ["14.4 m", "0.0 m", "100.0 m", "114.4 m"]
}

test "the second half of a double click on Start is a hold, if it's kept down" {
  set_time_limit(120s)
  tab = open_game()
  tab.point_at("Start the press", 20.0, 20.0)
  tab.pointer_down()
  tab.pointer_up()
  tab.pointer_down()
  expect tab.is_visible("Let go to join")
  tab.pointer_up()
  expect tab.is_visible("Hold to spin")
}

test "a tap one second in still brings the brush down, and scuffs the sheet" {
  tab = start_monday()
  wait(1s)
  tab.click(css("canvas"))
  expect cue(tab) == "The brush is down…"
  wait(3s)
  expect ["0.4 m", "0.8 m"].has(account(tab, ".desk")[1])
}

// Leaves the press just started on a new shift, or else just restarted from a pause with no hold.
fn set_going(tab: BrowserTab, is_restart: Bool) {
  tab.press("escape")
  tab.click("Give up this shift")
  tab.click("Start the press")
  if is_restart {
    wait(600ms)
    tab.press("escape")
    tab.press("space")
  }
}

test "no click that ends within half a second of the press starting brings the brush down" {
  set_time_limit(480s)
  is_restart = each(false, true)
  tab = start_monday()
  for control in Control.all {
    for (delay, time) in [(0ms, 0ms), (150ms, 100ms), (0ms, 499ms)] {
      set_going(tab, is_restart)
      wait(delay)
      click_for(tab, control, time)
      expect cue(tab).starts_with("Wait.") and tab.is_visible("Hold to spin")
    }
  }

  set_going(tab, is_restart)
  click_for(tab, :picture, 500ms)
  expect cue(tab) == "The brush is down…"
}

// A miss at speed leaves the roll fast enough for a green to come just after the restart.
test "letting go on the green makes a join, even within half a second of a restart" {
  set_time_limit(120s)
  tab = start_monday()
  tab.key_down("space")
  wait(4s)
  wait_for_green(tab)
  while is_lit(tab) { wait(100ms) }
  tab.key_up("space")
  wait_for_cue(tab, "Missed.")
  tab.press("escape")
  tab.press("space")
  tab.key_down("space")
  expect becomes_true(499ms, () => is_lit(tab))
  tab.key_up("space")
  wait_for_cue(tab, "The join held.")
}

test "holding spins the roll from the first moment" {
  tab = start_monday()
  click_for(tab, :space, 400ms)
  tab.key_down("space")
  wait(3100ms)
  expect cue(tab).starts_with("Nearly.")
}

test "holding Space on a press that stopped at the last call spins the roll, and makes the join" {
  set_time_limit(120s)
  tab = start_edition(open_game(), "Parish Gazette")
  wait_for_cue(tab, "Hold now!")
  tab.press("escape")
  tab.key_down("space")
  expect not tab.is_visible("Press stopped") and tab.is_visible("Let go to join")
  wait(3700ms)
  wait_for_green(tab)
  tab.key_up("space")
  wait_for_cue(tab, "The join held.")
}

test "a hold that ends a pause leaves the roll coasting, and the next tap is a move as usual" {
  set_time_limit(120s)
  tab = start_monday()
  wait(1s)
  tab.press("escape")
  expect_no_brush(tab, () => {
    click_for(tab, :space, 1s)
    wait(100ms)
    expect cue(tab) == "Wait. What's left on the old roll will be wasted."
    coasting_at = dial_percent()
    wait(2900ms)
    expect 0 < dial_percent() < coasting_at
  })

  expect account(tab, ".desk")[1] == "0.0 m"
  tab.press("space")
  expect cue(tab) == "The brush is down…"
}

test "a hold that a pause broke into brings the brush down off the green, once it's taken over" {
  set_time_limit(120s)
  tab = start_monday()
  wait(1s)
  tab.key_down("space")
  wait(500ms)
  stop_while_held(tab)
  click_for(tab, :picture, 300ms)
  expect tab.is_visible("Press stopped")
  tab.key_down("space")
  wait(1500ms)
  expect tab.is_visible("Let go to join") and not is_lit(tab)
  tab.key_up("space")
  expect cue(tab) == "The brush is down…"
}

// What can happen to a hold on its way, after which it's still the same hold.
type Handover = kept | to_another_control | through_a_pause

// Gives the control that has the hold afterward.
fn hand_over(tab: BrowserTab, control: Control, handover: Handover) -> Control {
  if handover == :kept { return control }
  other: Control = if control == :space { :finger } else { :space }
  if handover == :through_a_pause { tab.press("escape") }
  push(tab, other)
  lift(tab, control)
  if handover == :through_a_pause { wait(500ms) }
  other
}

// The roll is far too slow at first and too fast at last, so the brush would scuff or tear.
test "whatever ends a pause is a hold, which brings no brush down off the green however it goes on" {
  set_time_limit(180s)
  handover = each(Handover.all)
  tab = start_night()
  for index, control in Control.all {
    tab.press("escape")
    push(tab, control)
    expect tab.is_visible("Let go to join")
    holder = hand_over(tab, control, handover)
    wait([500ms, 0ms, 1s, 2s, 4500ms][index])
    while is_lit(tab) { wait(100ms) }
    expect tab.is_visible("Let go to join")
    lift(tab, holder)
    expect tab.is_visible("Hold to spin") and not cue(tab).contains("brush")
  }

  wait(2500ms)
  expect account(tab, ".desk")[1] == "0.0 m" and dial_percent() > 80
}

test "Space carries on when Clock off has the focus, and its hold ends when it comes up" {
  set_time_limit(120s)
  tab = start_night()
  tab.click("Pause")
  tab.focus("Clock off")
  tab.key_down("space")
  wait(600ms)
  expect tab.is_visible("Let go to join")
  tab.key_up("space")
  expect tab.is_visible("Hold to spin") and cue(tab).starts_with("Wait.")
}
