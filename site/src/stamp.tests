// The stamp that says how a join went.
import test_tabs { BrowserTab, css, wait }
import ./helpers {
  Reader, color, join_at_once, open_at_size, open_game, standing, start_edition, start_night,
  start_night_in, wait_for_cue, wait_for_report,
}
import ./picture/ink { Lettering }

with test_tabs, Lettering = Reader {}

// What the stamp says in the latest frame. Each frame letters the folder once, before the stamp.
fn stamp() -> List<Text> {
  calls = Lettering.write.calls
  start = calls.find_last_where(call => call.args.text == "COPIES") else panic("nothing is drawn")
  calls[start..].filter(call => call.args.place.x == 0.0).map(call => call.args.text)
}

fn join_daringly(tab: BrowserTab) {
  wait_for_cue(tab, "Hold now!")
  wait(200ms)
  join_at_once(tab)
}

test "a weekday's stamp comes while the join settles, earns nothing, and has gone by 2.7 s" {
  set_time_limit(120s)
  tab = start_edition(open_game(), "Parish Gazette")
  join_daringly(tab)
  wait_for_cue(tab, "Stuck!")
  seen = [400ms, 300ms, 1700ms, 300ms].map(time => {
    wait(time)
    stamp()
  })

  wait_for_report(tab)
  stub = tab.texts(css("dialog tbody td"))[3]
  shown: List<Text> = ["MASTERLY", "{stub} left on the core"]
  expect seen == [[], shown, shown, []]
}

fn expect_stamp_for_two_seconds() {
  shown = stamp()
  wait(1900ms)
  expect stamp() == shown
  wait(200ms)
  expect stamp().is_empty()
}

test "in a night, a daring join's stamp comes once it has held, and has the meter that it earned" {
  set_time_limit(120s)
  tab = start_night()
  join_daringly(tab)
  wait_for_cue(tab, "Stuck!")
  wait(1s)
  expect stamp().is_empty() and standing(tab)[5].ends_with("of 20 m allowed")

  wait_for_cue(tab, "The join held.")
  [verdict, stub, earned] = stamp() else panic("the stamp has three lines")
  expect earned == "+1 m" and standing(tab)[5].ends_with("of 21 m allowed")
  expect_stamp_for_two_seconds()

  wait_for_report(tab)
  row = tab.texts(css("dialog tbody td"))
  expect (verdict, stub) == (row[4].upper_ascii(), "{row[3]} left on the core")
}

test "a night's last stamp isn't hurried by the last roll, nor used up by a pause" {
  set_time_limit(120s)
  tab = start_night()
  join_at_once(tab)
  wait_for_cue(tab, "Over")
  expect stamp().size == 2
  tab.click("Pause")
  wait(3s)
  tab.click("Press to carry on")
  expect_stamp_for_two_seconds()
}

// The strip's panel ends at a height of 78, the dial's rim starts at 307, and the rolls at 203.
test "a night's stamp keeps clear of the strip, the dial and the rolls, on a phone too" {
  set_time_limit(120s)
  (width, height) = each((1280, 800), (390, 664))
  tab = start_night_in(open_at_size(width, height))
  join_daringly(tab)
  wait_for_cue(tab, "The join held.")
  around = [(60.0, 80.0), (260.0, 80.0), (304.0, 100.0), (304.0, 144.0), (200.0, 214.0)]
  for _ in 0..4 {
    expect color(tab, 60.0, 150.0) == ink.panel
    expect around.all(((x, y)) => not [ink.panel, ink.safe, ink.caution].has(color(tab, x, y)))
    wait(100ms)
  }
}
