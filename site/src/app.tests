import test_tabs { becomes_true, css, wait }
import ./helpers {
  account, cue, make_join, open_at_size, open_game, start_monday, wait_for_cue, wait_for_green,
}

with test_tabs

test "following the cues prints Monday's edition" {
  set_time_limit(120s)
  tab = start_monday()
  expect cue(tab) == "Wait. What's left on the old roll will be wasted."
  make_join(tab)
  wait_for_cue(tab, "The join held.")
  make_join(tab)
  wait_for_cue(tab, "That was the last join.")
  wait_for_cue(tab, "The edition is out.")
}

test "the picture and the button can each be held with a pointer, even if it slides off" {
  target = css(each("canvas", ".big-button"))
  tab = start_monday()
  tab.point_at(target, 40.0, 40.0)
  tab.pointer_down()
  tab.point_at(target, -30.0, -20.0)
  wait_for_green(tab)
  tab.pointer_up()
  wait_for_cue(tab, "The join held.")
}

test "Enter holds the button while it has the focus" {
  tab = start_monday()
  tab.key_down("enter")
  wait_for_green(tab)
  tab.key_up("enter")
  wait_for_cue(tab, "The join held.")
}

test "a stray tap misses the patch, and the shift goes on" {
  tab = start_monday()
  wait(500ms)
  tab.key_down("space")
  wait(200ms)
  tab.key_up("space")
  wait(500ms)
  expect cue(tab) == "Missed. Wait. What's left on the old roll will be wasted."
  make_join(tab)
}

test "a right click doesn't work the press" {
  tab = start_monday()
  wait(500ms)
  tab.right_click(css("canvas"))
  expect cue(tab).starts_with("Wait.")
  tab.click(css("canvas"))
  expect cue(tab) == "The brush is down…"
}

test "with two holds at once, the brush waits for the second to end" {
  tab = start_monday()
  tab.key_down("space")
  tab.finger_down(css("canvas"), 300.0, 300.0)
  wait(1s)
  tab.key_up("space")
  expect cue(tab).starts_with("Keep holding.")
  tab.finger_up()
  expect cue(tab) == "The brush is down…"
}

test "an interrupted hold stops the press, and can be taken up again" {
  set_time_limit(120s)
  tab = start_monday()
  tab.finger_down(css("canvas"), 300.0, 300.0)
  wait(1s)
  match each("touch", "tab", "escape") {
    "touch" => tab.cancel_touch()
    "tab" => {
      tab.hide()
      tab.show()
      tab.finger_up()
    }
    else => {
      tab.press("escape")
      tab.finger_up()
    }
  }

  wait(20s)
  expect tab.is_visible("Press stopped") and tab.is_visible("Hold to carry on")
  expect cue(tab).starts_with("Keep holding.")
  tab.key_down("space")
  wait_for_green(tab)
  tab.key_up("space")
  wait_for_cue(tab, "The join held.")
}

// The big button is the page's last control, so Tab goes on from it to the browser's own.
test "the press stops when the window loses the focus, though the page is still in view" {
  tab = start_monday()
  tab.key_down("space")
  wait(1s)
  tab.press("tab")
  expect becomes_true(1s, () => tab.is_visible("Press stopped"))

  stopped_at = account(tab, ".desk")
  tab.key_up("space")
  wait(2s)
  expect account(tab, ".desk") == stopped_at and cue(tab).starts_with("Keep holding.")
}

test "the tap that ends a pause doesn't bring the brush down" {
  tab = start_monday()
  tab.click("Pause")
  tab.click("Press to carry on")
  expect not tab.is_visible("Press stopped") and cue(tab).starts_with("Wait.")
}

// A tenth of a second is 0.36 m of Monday's paper, so ten such frames make nine pages.
test "a slow frame moves the press by only a tenth of a second" {
  frames_a_second = each(1, 4, 8)
  tab = start_monday()
  tab.set_frame_rate(frames_a_second)
  wait(10s / frames_a_second)
  expect account(tab, ".desk")[0] == "3.6 m"
}

test "the press doesn't make up for the time that it was paused" {
  tab = start_monday()
  wait(1s)
  tab.hide()
  wait(20s)
  tab.show()
  wait(1s)
  tab.click("Press to carry on")
  wait(1s)
  expect account(tab, ".desk")[0] == "7.2 m"
}

test "a shift can be given up, and another edition chosen" {
  tab = start_monday()
  tab.key_down("space")
  tab.click("Pause")
  tab.click("Give up this shift")
  tab.key_up("space")
  tab.click(css(".week button", showing: "Turf Times"))
  tab.click("Start the press")
  expect tab.texts(css(".dateline")) == ["Wednesday's Turf Times"]
  expect tab.is_visible("Hold to spin")
  expect tab.texts(css(".desk .targets")) == ["★★ at 356 · ★★★ at 386"]
}

test "the demonstration behind the menu plays itself, and takes no input" {
  tab = open_game()
  tab.point_at(css("canvas"), 300.0, 300.0)
  tab.pointer_down()
  wait(1s)
  expect cue(tab).starts_with("Wait.")
  tab.pointer_up()
  wait_for_cue(tab, "The join held.")
}

test "muting is remembered, and doesn't take Space away from the press" {
  tab = start_monday()
  tab.click("Mute")
  tab.key_down("space")
  wait(500ms)
  expect tab.is_visible("Let go to join")
  tab.key_up("space")
  tab.reload()
  expect tab.attribute("Mute", "aria-pressed") == "true"
}

test "the whole press is in view when a shift starts, on any screen" {
  set_time_limit(120s)
  (width, height) = each((320, 568), (390, 760), (844, 390), (768, 1024), (1024, 640), (1920, 1080))
  tab = open_at_size(width, height)
  expect not tab.overflows_horizontally(css("html"))
  tab.click(css(".week button", showing: "Election Special"))
  tab.click("Start the press")
  wait(1s)
  picture = tab.bounding_box(css("canvas"))
  expect picture.y >= 0.0 and picture.y + picture.height <= F64(height)
  expect not tab.overflows_horizontally(css("html"))
}

test "the page stands up to random use" {
  set_time_limit(120s)
  open_game().run_random_steps(60)
}
