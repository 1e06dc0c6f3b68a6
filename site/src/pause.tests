// Stopping the press, the panel that then shows, and carrying on.
import test_tabs { BrowserTab, becomes_true, css, wait }
import ./controls { Control, click_for, expect_no_brush, lift, push, set_going }
import ./helpers {
  Reader, account, copies, cue, dial_percent, is_lit, open_game, open_on_touch_screen, records,
  start_edition, start_monday, start_night, wait_for_cue, wait_for_green,
}
import ./picture/ink { Lettering }

with test_tabs, Lettering = Reader {}

// Stopping.

test "an interrupted hold stops the press, and can be taken up again" {
  set_time_limit(120s)
  tab = start_monday()
  tab.finger_down(css("canvas"), 300.0, 300.0)
  wait(1s)
  match each("touch", "tab", "escape") {
    "touch" => tab.cancel_touch()
    "tab" => {
      tab.hide()
      tab.show()
      tab.finger_up()
    }
    else => {
      tab.press("escape")
      tab.finger_up()
    }
  }

  wait(20s)
  expect tab.is_visible("Press stopped") and tab.is_visible("Hold to carry on")
  expect cue(tab).starts_with("Keep holding.")
  tab.key_down("space")
  wait_for_green(tab)
  tab.key_up("space")
  wait_for_cue(tab, "The join held.")
}

// The big button is the page's last control, so Tab goes on from it to the browser's own.
test "the press stops when the window loses the focus, though the page is still in view" {
  tab = start_monday()
  tab.key_down("space")
  wait(1s)
  tab.press("tab")
  expect becomes_true(1s, () => tab.is_visible("Press stopped"))

  stopped_at = account(tab, ".desk")
  tab.key_up("space")
  wait(2s)
  expect account(tab, ".desk") == stopped_at and cue(tab).starts_with("Keep holding.")
}

test "the press doesn't make up for the time that it was paused" {
  tab = start_monday()
  wait(1s)
  tab.hide()
  wait(20s)
  tab.show()
  wait(1s)
  tab.click("Press to carry on")
  wait(1s)
  expect account(tab, ".desk")[0] == "7.2 m"
}

// Carrying on from a pause that broke into a hold.

fn stop_while_held(tab: BrowserTab) {
  tab.press("escape")
  tab.key_up("space")
}

test "a click on a press that was stopped during a hold loses nothing" {
  set_time_limit(120s)
  tab = start_monday()
  wait(3s)
  tab.key_down("space")
  wait(1s)
  stop_while_held(tab)
  stopped_at = account(tab, ".desk")

  tab.point_at(css("canvas"), 300.0, 300.0)
  tab.pointer_down()
  wait(100ms)
  tab.pointer_up()
  wait(2s)
  expect tab.is_visible("Press stopped") and account(tab, ".desk") == stopped_at

  tab.key_down("space")
  wait(499ms)
  expect tab.is_visible("Keep holding…") and account(tab, ".desk") == stopped_at
  wait(1ms)
  expect not tab.is_visible("Press stopped")
  wait(200ms)
  expect account(tab, ".desk") != stopped_at
  wait_for_green(tab)
  tab.key_up("space")
  wait_for_cue(tab, "The join held.")
}

// The clicks follow one another at once, so that they'd be caught if they added up.
test "no short click changes anything on a press that was stopped during a hold" {
  set_time_limit(120s)
  tab = start_monday()
  tab.key_down("space")
  if each(false, true) { wait_for_green(tab) } else { wait(1s) }
  stop_while_held(tab)
  stopped = tab.screen()
  for control in Control.all {
    for time in [0ms, 250ms, 499ms] {
      click_for(tab, control, time)
      expect tab.screen() == stopped
    }
  }

  wait(1s)
  expect tab.screen() == stopped
}

// The page may never hear that the finger has lifted, so it mustn't go on counting.
test "the press stays stopped if the hold that's taking over is interrupted too" {
  tab = start_monday()
  tab.key_down("space")
  wait(1s)
  stop_while_held(tab)
  stopped = tab.screen()
  push(tab, :finger)
  wait(300ms)
  expect tab.is_visible("Keep holding…")
  match each("touch", "tab", "escape") {
    "touch" => tab.cancel_touch()
    "tab" => {
      tab.hide()
      tab.show()
    }
    else => tab.press("escape")
  }

  wait(1s)
  expect tab.screen() == stopped
}

test "a second control neither hurries nor delays the hold that's taking over" {
  tab = start_monday()
  tab.key_down("space")
  wait(1s)
  stop_while_held(tab)
  tab.key_down("space")
  wait(200ms)
  click_for(tab, :picture, 100ms)
  wait(199ms)
  expect tab.is_visible("Keep holding…")
  wait(1ms)
  expect tab.is_visible("Let go to join")
}

test "a shift that's given up while a hold is taking over stays given up" {
  tab = start_monday()
  tab.key_down("space")
  stop_while_held(tab)
  tab.key_down("space")
  tab.click("Give up this shift")
  wait(1s)
  tab.key_up("space")
  expect tab.is_visible("Start the press") and cue(tab).starts_with("Wait.")
}

test "a hold that a pause broke into brings the brush down off the green, once it's taken over" {
  set_time_limit(120s)
  tab = start_monday()
  wait(1s)
  tab.key_down("space")
  wait(500ms)
  stop_while_held(tab)
  click_for(tab, :picture, 300ms)
  expect tab.is_visible("Press stopped")
  tab.key_down("space")
  wait(1500ms)
  expect tab.is_visible("Let go to join") and not is_lit(tab)
  tab.key_up("space")
  expect cue(tab) == "The brush is down…"
}

// Carrying on from any other pause.

// Each control has a new shift, since all their clicks together would spin the roll up to a green.
test "a pause with no hold ends at once, and a short click that ends it off the green does no harm" {
  set_time_limit(120s)
  tab = start_monday()
  for control in Control.all {
    set_going(tab, false)
    for time in [0ms, 499ms] {
      tab.press("escape")
      expect tab.is_visible("Press stopped")
      click_for(tab, control, time)
      expect not tab.is_visible("Press stopped") and cue(tab).starts_with("Wait.")
    }
  }
}

// A miss at speed leaves the roll fast enough for a green to come just after the restart.
test "letting go on the green makes a join, even within half a second of a restart" {
  set_time_limit(120s)
  tab = start_monday()
  tab.key_down("space")
  wait(4s)
  wait_for_green(tab)
  while is_lit(tab) { wait(100ms) }
  tab.key_up("space")
  wait_for_cue(tab, "Missed.")
  tab.press("escape")
  tab.press("space")
  tab.key_down("space")
  expect becomes_true(499ms, () => is_lit(tab))
  tab.key_up("space")
  wait_for_cue(tab, "The join held.")
}

test "holding Space on a press that stopped at the last call spins the roll, and makes the join" {
  set_time_limit(120s)
  tab = start_edition(open_game(), "Parish Gazette")
  wait_for_cue(tab, "Hold now!")
  tab.press("escape")
  tab.key_down("space")
  expect not tab.is_visible("Press stopped") and tab.is_visible("Let go to join")
  wait(3700ms)
  wait_for_green(tab)
  tab.key_up("space")
  wait_for_cue(tab, "The join held.")
}

test "a hold that ends a pause leaves the roll coasting, and the next tap is a move as usual" {
  set_time_limit(120s)
  tab = start_monday()
  wait(1s)
  tab.press("escape")
  expect_no_brush(tab, () => {
    click_for(tab, :space, 1s)
    wait(100ms)
    expect cue(tab) == "Wait. What's left on the old roll will be wasted."
    coasting_at = dial_percent()
    wait(2900ms)
    expect 0 < dial_percent() < coasting_at
  })

  expect account(tab, ".desk")[1] == "0.0 m"
  tab.press("space")
  expect cue(tab) == "The brush is down…"
}

// The first hold ends a pause too, so it leaves the roll coasting down from 106%.
fn pause_while_coasting(coasted: Duration) -> BrowserTab {
  tab = start_edition(open_game(), "Parish Gazette")
  wait(1s)
  tab.press("escape")
  click_for(tab, :space, 5s)
  expect_no_brush(tab, () => wait(coasted))
  tab.press("escape")
  tab
}

test "a tap that ends a pause makes a join, if a coasting roll is on the green" {
  set_time_limit(120s)
  tab = pause_while_coasting(700ms)
  expect dial_percent() == 98
  tab.press("space")
  expect cue(tab) == "The brush is down…"
  wait_for_cue(tab, "The join held.")
}

test "a tap that ends a pause wastes nothing, if a coasting roll's patch is out of reach" {
  set_time_limit(120s)
  tab = pause_while_coasting(300ms)
  expect dial_percent() == 103
  expect_no_brush(tab, () => {
    tab.press("space")
    wait(2s)
  })

  expect account(tab, ".desk")[1] == "0.0 m"
}

// What can happen to a hold on its way, after which it's still the same hold.
type Handover = kept | to_another_control | through_a_pause

// Gives the control that has the hold afterward.
fn hand_over(tab: BrowserTab, control: Control, handover: Handover) -> Control {
  if handover == :kept { return control }
  other: Control = if control == :space { :finger } else { :space }
  if handover == :through_a_pause { tab.press("escape") }
  push(tab, other)
  lift(tab, control)
  if handover == :through_a_pause { wait(500ms) }
  other
}

// The roll is far too slow at first and too fast at last, so the brush would scuff or tear.
test "whatever ends a pause is a hold, which brings no brush down off the green however it goes on" {
  set_time_limit(180s)
  handover = each(Handover.all)
  tab = start_night()
  for index, control in Control.all {
    tab.press("escape")
    push(tab, control)
    expect tab.is_visible("Let go to join")
    holder = hand_over(tab, control, handover)
    wait([500ms, 0ms, 1s, 2s, 4500ms][index])
    while is_lit(tab) { wait(100ms) }
    expect tab.is_visible("Let go to join")
    lift(tab, holder)
    expect tab.is_visible("Hold to spin") and not cue(tab).contains("brush")
  }

  wait(2500ms)
  expect account(tab, ".desk")[1] == "0.0 m" and dial_percent() > 80
}

test "Space carries on when Clock off has the focus, and its hold ends when it comes up" {
  set_time_limit(120s)
  tab = start_night()
  tab.click("Pause")
  tab.focus("Clock off")
  tab.key_down("space")
  wait(600ms)
  expect tab.is_visible("Let go to join")
  tab.key_up("space")
  expect tab.is_visible("Hold to spin") and cue(tab).starts_with("Wait.")
}

// The panel, which test/stopped_panel.py also tries with large text and a wide finger.

test "a stopped night can only be clocked off" {
  set_time_limit(120s)
  tab = start_night()
  wait(8s)
  tab.click("Pause")
  expect copies(tab) == 72 and tab.texts(css(".paused button")) == ["Clock off"]
}

test "Monday to Saturday can only be given up, which scores nothing" {
  set_time_limit(120s)
  tab = open_game()
  for title in [
    "Parish Gazette", "Evening Echo", "Turf Times", "Airmail Weekly", "Market Flyer",
    "Election Special",
  ] {
    _ = start_edition(tab, title)
    wait(500ms)
    tab.click("Pause")
    expect tab.texts(css(".paused button")) == ["Give up this shift"]
    tab.click("Give up this shift")
  }

  expect records(tab) == List.filled(7, "☆☆☆")
}

test "a shift can be given up, and another edition chosen" {
  tab = start_monday()
  tab.key_down("space")
  tab.click("Pause")
  tab.click("Give up this shift")
  tab.key_up("space")
  tab.click(css(".week button", showing: "Turf Times"))
  tab.click("Start the press")
  expect tab.texts(css(".dateline")) == ["Wednesday's Turf Times"]
  expect tab.is_visible("Hold to spin")
  expect tab.texts(css(".desk .targets")) == ["★★ at 356 · ★★★ at 386"]
}

test "on a very small screen, the button is off the words and a tap in the middle carries on" {
  set_time_limit(120s)
  tab = start_edition(open_on_touch_screen(240, 430), each("Night Run", "Parish Gazette"))
  wait(1s)
  tab.tap("Pause")
  words = tab.bounding_boxes(css(".paused :is(h2, p)"))
  for button in tab.bounding_boxes(css(".paused button")) {
    expect words.size == 2 and not words.any(box => box.overlaps(button))
  }

  picture = tab.bounding_box(css("canvas"))
  tab.finger_down(css("canvas"), picture.width / 2.0, picture.height / 2.0)
  tab.finger_up()
  expect tab.is_visible("Pause") and copies(tab) == 9
}

test "each way out of a shift shows whole on the narrowest phone, and can be tapped" {
  set_time_limit(120s)
  (title, button, best) =
    each(("Night Run", "Clock off", "☆☆☆ best 25"), ("Parish Gazette", "Give up this shift", "☆☆☆"))
  tab = start_edition(open_on_touch_screen(280, 568), title)
  wait(1s)
  tab.tap("Pause")
  expect tab.texts(css(".paused button")) == [button]
  expect not tab.overflows_horizontally(css("html, .paused button"))
  (box, picture) = (tab.bounding_box(button), tab.bounding_box(css("canvas")))
  expect box.x >= picture.x + 12.0 and box.x + box.width <= picture.x + picture.width - 12.0
  expect tab.bounding_boxes(css(".paused :is(h2, button)")).count(it => it.overlaps(box)) == 1

  // The press would have moved on if the finger had reached the picture.
  tab.finger_down(button, box.width / 2.0, box.height / 2.0)
  wait(200ms)
  expect tab.is_visible("Press stopped")
  tab.finger_up()
  expect not tab.is_visible("Press stopped")
  tab.reload()
  expect records(tab) == List<Text>.filled(6, "☆☆☆") + [best]
}
