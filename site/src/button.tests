// The keys and pointers that work the button while the press runs. pause.tests has the rest.
import test_tabs { css, wait }
import ./controls { Control, click_for, expect_no_brush, set_going }
import ./helpers {
  account, cue, make_join, open_game, start_monday, wait_for_cue, wait_for_green, wait_for_report,
}

with test_tabs

test "the picture and the button can each be held with a pointer, even if it slides off" {
  target = css(each("canvas", ".big-button"))
  tab = start_monday()
  tab.point_at(target, 40.0, 40.0)
  tab.pointer_down()
  tab.point_at(target, -30.0, -20.0)
  wait_for_green(tab)
  tab.pointer_up()
  wait_for_cue(tab, "The join held.")
}

test "Enter holds the button while it has the focus" {
  tab = start_monday()
  tab.key_down("enter")
  wait_for_green(tab)
  tab.key_up("enter")
  wait_for_cue(tab, "The join held.")
}

test "a stray tap misses the patch, and the shift goes on" {
  tab = start_monday()
  wait(500ms)
  tab.key_down("space")
  wait(200ms)
  tab.key_up("space")
  wait(500ms)
  expect cue(tab) == "Missed. Wait. What's left on the old roll will be wasted."
  make_join(tab)
}

test "a right click doesn't work the press" {
  tab = start_monday()
  wait(500ms)
  tab.right_click(css("canvas"))
  expect cue(tab).starts_with("Wait.")
  tab.click(css("canvas"))
  expect cue(tab) == "The brush is down…"
}

test "with two holds at once, the brush waits for the second to end" {
  tab = start_monday()
  tab.key_down("space")
  tab.finger_down(css("canvas"), 300.0, 300.0)
  wait(1s)
  tab.key_up("space")
  expect cue(tab).starts_with("Keep holding.")
  tab.finger_up()
  expect cue(tab) == "The brush is down…"
}

test "holding spins the roll from the first moment" {
  tab = start_monday()
  click_for(tab, :space, 400ms)
  tab.key_down("space")
  wait(3100ms)
  expect cue(tab).starts_with("Nearly.")
}

test "a tap one second in still brings the brush down, and scuffs the sheet" {
  tab = start_monday()
  wait(1s)
  tab.click(css("canvas"))
  expect cue(tab) == "The brush is down…"
  wait(3s)
  expect ["0.4 m", "0.8 m"].has(account(tab, ".desk")[1])
}

test "a double click on Start wastes no paper" {
  set_time_limit(120s)
  tab = open_game()
  expect_no_brush(tab, () => {
    tab.double_click("Start the press")
    wait(4s)
  })

  expect account(tab, ".desk") == ["14.4 m", "0.0 m", "100.0 m", "114.4 m"]
}

test "the second half of a double click on Start is a hold, if it's kept down" {
  set_time_limit(120s)
  tab = open_game()
  tab.point_at("Start the press", 20.0, 20.0)
  tab.pointer_down()
  tab.pointer_up()
  tab.pointer_down()
  expect tab.is_visible("Let go to join")
  tab.pointer_up()
  expect tab.is_visible("Hold to spin")
}

test "no click that ends within half a second of the press starting brings the brush down" {
  set_time_limit(480s)
  is_restart = each(false, true)
  tab = start_monday()
  for control in Control.all {
    for (delay, time) in [(0ms, 0ms), (150ms, 100ms), (0ms, 499ms)] {
      set_going(tab, is_restart)
      wait(delay)
      click_for(tab, control, time)
      expect cue(tab).starts_with("Wait.") and tab.is_visible("Hold to spin")
    }
  }

  set_going(tab, is_restart)
  click_for(tab, :picture, 500ms)
  expect cue(tab) == "The brush is down…"
}

test "a hold on the last roll changes neither the button, the cue nor the count" {
  set_time_limit(120s)
  tab = start_monday()
  for _ in 0..2 { make_join(tab) }
  wait_for_cue(tab, "That was the last join.")
  is_held = each(false, true)
  always(
    () => tab.is_visible("Hands off") and cue(tab) == "That was the last join. Let it run!",
    () => {
      if is_held { click_for(tab, :space, 300ms) }
      wait(500ms)
    },
  )

  wait_for_report(tab)
  expect tab.texts(css("dialog h2")) == ["253 copies hit the street"]
}
