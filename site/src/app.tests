import test_tabs { wait }
import ./helpers { account, cue, make_join, open_game, start_monday, wait_for_cue }

with test_tabs

test "following the cues prints Monday's edition" {
  set_time_limit(120s)
  tab = start_monday()
  expect cue(tab) == "Wait. What's left on the old roll will be wasted."
  make_join(tab)
  wait_for_cue(tab, "The join held.")
  make_join(tab)
  wait_for_cue(tab, "That was the last join.")
  wait_for_cue(tab, "The edition is out.")
}

// A tenth of a second is 0.36 m of Monday's paper, so ten such frames make nine pages.
test "a slow frame moves the press by only a tenth of a second" {
  frames_a_second = each(1, 4, 8)
  tab = start_monday()
  tab.set_frame_rate(frames_a_second)
  wait(10s / frames_a_second)
  expect account(tab, ".desk")[0] == "3.6 m"
}

// This isn't in sound.tests, whose Listener can't be called by a page that's being reloaded.
test "muting is remembered, and doesn't take Space away from the press" {
  tab = start_monday()
  tab.click("Mute")
  tab.key_down("space")
  wait(500ms)
  expect tab.is_visible("Let go to join")
  tab.key_up("space")
  tab.reload()
  expect tab.attribute("Mute", "aria-pressed") == "true"
}

test "the page stands up to random use" {
  set_time_limit(120s)
  open_game().run_random_steps(60)
}
