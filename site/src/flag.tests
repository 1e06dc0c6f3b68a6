// These read back the flag that the page draws. rules/flag.tests checks its forecast.
import test_tabs { becomes_true, wait }
import ./helpers {
  Reader, account, cue, is_lit, join_at_once, lettered_at, open_game, standing, start_edition,
  start_monday, start_night, wait_exactly, wait_for_cue, wait_for_green,
}
import ./picture/ink { Lettering }

with test_tabs, Lettering = Reader {}

// The flag's words, and the place of its pole, which is 52 pixels to their right.
fn flag() -> (Text, F64) {
  latest = Lettering.write.calls.last_where(call => call.args.place.y == 26.0)
    else panic("no flag has been drawn")
  (latest.args.text, latest.args.place.x + 52.0)
}

fn meters_on_the_roll() -> F64 {
  lettered_at(30.0, 25.0).cut(' ').0.to_float() else panic("the strip has no length")
}

test "on a Monday that's left alone, the flag turns red just as the last call ends" {
  set_time_limit(240s)
  tab = start_monday()
  var seen = List<(Text, Text)>()
  for _ in 0..99 {
    wait(100ms)
    seen.push((cue(tab), flag().0))
  }

  expect Set.of(seen).keys() == [
    ("Wait. What's left on the old roll will be wasted.", "JOIN HERE"),
    ("Hold to spin up the fresh roll, or wait if you dare.", "JOIN HERE"),
    ("Hold now!", "JOIN HERE"),
    ("Too late to be sure. Hold, and take any green.", "TOO LATE"),
  ]
  expect seen.count(((said, _)) => said == "Hold now!") == 5
  wait(200ms)
  expect cue(tab) == "The old roll has run out!"
}

// The strip shows 28.8 m in 620 pixels, and the brush is at 650. The fresh roll is 4 m round, and
// turns in less paper than that as it outruns the press.
test "on a Monday that's held throughout, the flag moves on after each green, until it's too fast" {
  set_time_limit(120s)
  tab = start_monday()
  tab.key_down("space")
  wait(3800ms)
  var moves = 0, was_lit = false, from_core: F64? = none
  while flag().0 == "JOIN HERE" {
    now_from_core = meters_on_the_roll() - (650.0 - flag().1) * 28.8 / 620.0
    if from_core is some(before) and was_lit and not is_lit(tab) {
      expect 3.3 < before - now_from_core < 4.2
      moves += 1
    } else if from_core is some(before) {
      expect before.is_near(now_from_core, 0.3)
    }

    (was_lit, from_core) = (is_lit(tab), now_from_core)
    wait(100ms)
  }

  expect moves >= 2 and was_lit and not is_lit(tab)
  expect flag().0 == "TOO FAST" and meters_on_the_roll() > 6.0
}

test "after a miss near the core, the cue calls the last chance though the roll is fast" {
  set_time_limit(120s)
  tab = start_edition(open_game(), "Parish Gazette")
  wait(2600ms)
  tab.key_down("space")
  wait(6s)
  tab.key_up("space")
  wait_exactly(tab, 440)
  expect flag().0 == "JOIN HERE" and lettered_at(368.0, 166.0) == "112%"
  expect cue(tab) == "Hold now!"

  tab.key_down("space")
  wait_for_green(tab)
  tab.key_up("space")
  wait_for_cue(tab, "The join held.")
}

test "after a stray tap early in a night, the cue says to wait, and the next roll is fetched" {
  set_time_limit(120s)
  tab = start_night()
  wait(1s)
  tab.key_down("space")
  wait(100ms)
  tab.key_up("space")
  wait(500ms)
  expect cue(tab) == "Missed. Wait. What's left on the old roll will be wasted."
  expect becomes_true(15s, () => not cue(tab).contains("Wait."))
  expect cue(tab).starts_with("Hold")

  join_at_once(tab)
  wait_for_cue(tab, "The join held.")
  stamp = Lettering.write.calls.last_where(call => call.args.text.ends_with("left on the core"))
  expect stamp?.args.text == "5.7 m left on the core"
  expect standing(tab)[4] == "Waste" and account(tab, ".desk")[3] == "150.0 m"
}

test "after a late start, the cue says to take the only green, and the join holds" {
  set_time_limit(120s)
  tab = start_edition(open_game(), "Parish Gazette")
  wait_for_cue(tab, "Too late to be sure.")
  wait(300ms)
  tab.key_down("space")
  wait_for_green(tab)
  expect flag().0 == "TOO LATE"
  expect cue(tab) == "Running slow. Let go on the green, though it will smudge."
  tab.key_up("space")
  wait_for_cue(tab, "The join held.")
}

test "a slow roll is still only nearly there while the flag is green" {
  set_time_limit(120s)
  tab = start_edition(open_game(), "Parish Gazette")
  wait(2600ms)
  tab.key_down("space")
  wait(3200ms)
  expect flag().0 == "JOIN HERE"
  expect cue(tab) == "Nearly. A join would hold now, but it would smudge pages."
}
