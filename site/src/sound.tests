import test_tabs { BrowserTab, wait }
import ./helpers {
  cue, make_join, open_game, scuff, start_monday, start_night, wait_for_cue, wait_for_report,
}

// This takes the sounds in place of playing them.
data Listener {}

Listener is Speaker {
  fn play(
    self,
    _context: AudioContext,
    _source: AudioScheduledSourceNode,
    _seconds: F64,
    _loudness: F64,
    _delay: F64,
  ) {}

  fn set_loudness(self, _context: AudioContext, _volume: GainNode, _loudness: F64) {}
}

with test_tabs, Speaker = Listener {}

// A sound is known by how long it lasts and how loud it is.
const beat = (0.07, 0.12)
const miss = (0.15, 0.15)
const join = (0.25, 0.5)
const long_hiss = (2.0, 0.4)
const note_of_a_tune = (0.5, 0.15)

fn sounds() -> List<(F64, F64)> {
  Speaker.play.calls.map(call => (call.args.seconds, call.args.loudness))
}

fn motor_levels() -> List<F64> { Speaker.set_loudness.calls.map(call => call.args.loudness) }

fn play_a_miss_and_a_join(tab: BrowserTab) {
  tab.click("Start the press")
  scuff(tab, 1)
  make_join(tab)
  wait_for_cue(tab, "The join held.")
}

test "a muted page starts no sound, and its motor is silent" {
  set_time_limit(120s)
  tab = open_game()
  tab.click("Mute")
  play_a_miss_and_a_join(tab)
  expect sounds().is_empty() and motor_levels().all(level => level == 0.0)
}

test "a page that isn't muted plays the folder's beat, the miss, the join and the motor" {
  set_time_limit(120s)
  play_a_miss_and_a_join(open_game())
  heard = sounds()
  expect heard.count(it => it == beat) > 50
  expect heard.count(it => it == miss) == 1 and heard.count(it => it == join) == 1
  expect motor_levels().any(level => level > 0.04)
}

test "Mute silences a motor that's already running" {
  tab = start_monday()
  tab.key_down("space")
  wait(1s)
  expect motor_levels().last() is some(level) and level > 0.0
  tab.click("Mute")
  started = sounds().size
  wait(500ms)
  expect motor_levels().last() == 0.0 and sounds().size == started
}

test "a pause silences the motor, and no sound starts while the press is stopped" {
  tab = start_monday()
  tab.key_down("space")
  wait(1s)
  expect motor_levels().last() is some(level) and level > 0.0
  started = sounds().size
  tab.press("escape")
  expect motor_levels().last() == 0.0
  wait(3s)
  expect motor_levels().last() == 0.0 and sounds().size == started
}

fn sounds_besides_the_beat() -> List<(F64, F64)> { sounds().filter(it => it != beat) }

test "a Monday that's left alone has one long hiss, as the roll runs out" {
  set_time_limit(120s)
  tab = start_monday()
  wait(9900ms)
  expect sounds_besides_the_beat().is_empty()
  wait(200ms)
  expect cue(tab) == "The old roll has run out!" and sounds_besides_the_beat() == [long_hiss]
  wait_for_report(tab)
  expect sounds_besides_the_beat() == [long_hiss]
}

test "a night that's clocked off has a tune of four notes, and no hiss" {
  tab = start_night()
  wait(1s)
  tab.click("Pause")
  tab.click("Clock off")
  wait_for_report(tab)
  expect sounds_besides_the_beat() == List.filled(4, note_of_a_tune)
}
