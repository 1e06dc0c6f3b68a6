import test_tabs { BrowserTab, wait }
import ./helpers { make_join, open_game, scuff, start_monday, wait_for_cue }

// This takes the sounds in place of playing them.
data Listener {}

Listener is Speaker {
  fn play(
    self,
    _context: AudioContext,
    _source: AudioScheduledSourceNode,
    _seconds: F64,
    _loudness: F64,
    _delay: F64,
  ) {}

  fn set_loudness(self, _context: AudioContext, _volume: GainNode, _loudness: F64) {}
}

with test_tabs, Speaker = Listener {}

// A sound is known by how long it lasts and how loud it is.
const beat = (0.07, 0.12)
const miss = (0.15, 0.15)
const join = (0.25, 0.5)

fn sounds() -> List<(F64, F64)> {
  Speaker.play.calls.map(call => (call.args.seconds, call.args.loudness))
}

fn motor_levels() -> List<F64> { Speaker.set_loudness.calls.map(call => call.args.loudness) }

fn play_a_miss_and_a_join(tab: BrowserTab) {
  tab.click("Start the press")
  scuff(tab, 1)
  make_join(tab)
  wait_for_cue(tab, "The join held.")
}

test "a muted page starts no sound, and its motor is silent" {
  set_time_limit(120s)
  tab = open_game()
  tab.click("Mute")
  play_a_miss_and_a_join(tab)
  expect sounds().is_empty() and motor_levels().all(level => level == 0.0)
}

test "a page that isn't muted plays the folder's beat, the miss, the join and the motor" {
  set_time_limit(120s)
  play_a_miss_and_a_join(open_game())
  heard = sounds()
  expect heard.count(it => it == beat) > 50
  expect heard.count(it => it == miss) == 1 and heard.count(it => it == join) == 1
  expect motor_levels().any(level => level > 0.04)
}

test "Mute silences a motor that's already running" {
  tab = start_monday()
  tab.key_down("space")
  wait(1s)
  expect motor_levels().last() is some(level) and level > 0.0
  tab.click("Mute")
  started = sounds().size
  wait(500ms)
  expect motor_levels().last() == 0.0 and sounds().size == started
}
