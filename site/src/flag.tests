// These read back the flag that the page draws. rules/flag.tests checks its forecast.
import test_tabs { wait }
import ./helpers { Reader, cue, drawn_flag, is_lit, lettered_at, start_monday }
import ./picture/ink { Lettering }

with test_tabs, Lettering = Reader {}

fn meters_on_the_roll() -> F64 {
  lettered_at(30.0, 25.0).cut(' ').0.to_float() else panic("the strip has no length")
}

test "on a Monday that's left alone, the flag turns red just as the last call ends" {
  set_time_limit(240s)
  tab = start_monday()
  var seen = List<(Text, Text)>()
  for _ in 0..99 {
    wait(100ms)
    seen.push((cue(tab), drawn_flag().0))
  }

  expect Set.of(seen).keys() == [
    ("Wait. What's left on the old roll will be wasted.", "JOIN HERE"),
    ("Hold to spin up the fresh roll, or wait if you dare.", "JOIN HERE"),
    ("Hold now!", "JOIN HERE"),
    ("Too late to be sure. Hold, and take any green.", "TOO LATE"),
  ]
  expect seen.count(((said, _)) => said == "Hold now!") == 5
  wait(200ms)
  expect cue(tab) == "The old roll has run out!"
}

// The strip shows 28.8 m in 620 pixels, and the brush is at 650. The fresh roll is 4 m round, and
// turns in less paper than that as it outruns the press.
test "on a Monday that's held throughout, the flag moves on after each green, until it's too fast" {
  set_time_limit(120s)
  tab = start_monday()
  tab.key_down("space")
  wait(3800ms)
  var moves = 0, was_lit = false, from_core: F64? = none
  while drawn_flag().0 == "JOIN HERE" {
    now_from_core = meters_on_the_roll() - (650.0 - drawn_flag().1) * 28.8 / 620.0
    if from_core is some(before) and was_lit and not is_lit(tab) {
      expect 3.3 < before - now_from_core < 4.2
      moves += 1
    } else if from_core is some(before) {
      expect before.is_near(now_from_core, 0.3)
    }

    (was_lit, from_core) = (is_lit(tab), now_from_core)
    wait(100ms)
  }

  expect moves >= 2 and was_lit and not is_lit(tab)
  expect drawn_flag().0 == "TOO FAST" and meters_on_the_roll() > 6.0
}
