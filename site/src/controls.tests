// The ways in which a player can work the button, for tests that try each of them.
import test_tabs { BrowserTab, css, wait }
import ./helpers { cue }

// Enter comes first, since it needs the button to have kept the focus.
pub type Control = enter | space | picture | button | finger

pub fn push(tab: BrowserTab, control: Control) {
  match control {
    :enter | :space => tab.key_down(control.name)
    :finger => tab.finger_down(css("canvas"), 300.0, 300.0)
    :picture | :button => {
      tab.point_at(css(if control == :picture { "canvas" } else { ".big-button" }), 40.0, 40.0)
      tab.pointer_down()
    }
  }
}

pub fn lift(tab: BrowserTab, control: Control) {
  match control {
    :enter | :space => tab.key_up(control.name)
    :finger => tab.finger_up()
    :picture | :button => tab.pointer_up()
  }
}

pub fn click_for(tab: BrowserTab, control: Control, time: Duration) {
  push(tab, control)
  wait(time)
  lift(tab, control)
}

// Nothing that's said of the brush, whether it's down or has missed, may show meanwhile.
pub fn expect_no_brush(tab: BrowserTab, steps: fn()) {
  always(() => not cue(tab).contains("brush"), steps)
}

// Leaves the press just started on a new shift, or else just restarted from a pause with no hold.
pub fn set_going(tab: BrowserTab, is_restart: Bool) {
  tab.press("escape")
  tab.click("Give up this shift")
  tab.click("Start the press")
  if is_restart {
    wait(600ms)
    tab.press("escape")
    tab.press("space")
  }
}
