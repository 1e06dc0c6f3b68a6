// A click that isn't meant as a move mustn't cost the player anything.
import test_tabs { BrowserTab, css, wait }
import ./helpers { account, start_monday, wait_for_cue, wait_for_green }

with test_tabs

fn stop_while_held(tab: BrowserTab) {
  tab.press("escape")
  tab.key_up("space")
}

test "a click on a press that was stopped during a hold loses nothing" {
  set_time_limit(120s)
  tab = start_monday()
  wait(3s)
  tab.key_down("space")
  wait(1s)
  stop_while_held(tab)
  stopped_at = account(tab, ".desk")

  tab.point_at(css("canvas"), 300.0, 300.0)
  tab.pointer_down()
  wait(100ms)
  tab.pointer_up()
  wait(2s)
  expect tab.is_visible("Press stopped") and account(tab, ".desk") == stopped_at

  tab.key_down("space")
  wait(499ms)
  expect tab.is_visible("Keep holding…") and account(tab, ".desk") == stopped_at
  wait(1ms)
  expect not tab.is_visible("Press stopped")
  wait(200ms)
  expect account(tab, ".desk") != stopped_at
  wait_for_green(tab)
  tab.key_up("space")
  wait_for_cue(tab, "The join held.")
}
