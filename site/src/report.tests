import test_tabs { css, wait }
import ./helpers {
  account, cue, make_join, numbers_in, open_game, print_monday, start_edition, start_monday,
  wait_for_report,
}

with test_tabs

test "a delivered edition's report accounts for all 286 pages' worth of paper" {
  set_time_limit(120s)
  tab = start_monday()
  print_monday(tab)
  [copies] = numbers_in(tab, "dialog h2") else panic("the headline has no count")
  [stub_meters, stub_tenths, joined] = numbers_in(tab, ".lead") else panic("no losses")
  expect tab.texts(css(".lead"))[0].ends_with("left on the cores and {joined} joined pages.")
  expect 2 <= joined <= 4 and tab.count(css("dialog tbody tr")) == 2

  // What's unaccounted for is the last part of a page, and what was rounded off the stubs.
  lost_tenths = stub_meters * 10 + stub_tenths + 4 * joined
  expect 0 <= 1144 - 4 * copies - lost_tenths <= 4
  expect account(tab, "dialog") == [
    words.tenths_as_meters(4 * copies),
    words.tenths_as_meters(1144 - 4 * copies),
    "0.0 m",
    "114.4 m",
  ]
  expect 246 <= copies < 266 and tab.texts(css("dialog .stars")) == ["★★☆"]

  tab.press("space")
  expect tab.texts(css(".dateline")) == ["Tuesday's Evening Echo"]
    and tab.is_visible("Start the press")
}

test "a join that's far too fast tears, and the report says so" {
  set_time_limit(120s)
  tab = start_monday()
  tab.key_down("space")
  wait(7500ms)

  // At this speed the patch is in reach for half of each turn, so a few tries are enough.
  while not cue(tab).starts_with("Stuck") {
    tab.key_up("space")
    tab.key_down("space")
    wait(100ms)
  }

  wait_for_report(tab)
  expect tab.texts(css("dialog h2")) == ["Pressroom buried in ribbons"]
  expect tab.has_text(css(".lead"), "The fresh roll was too fast")
  expect tab.texts(css("dialog tbody td:last-child")) == ["Torn"]
  expect tab.texts(css("dialog tbody td:nth-child(3)")) == ["over 1000 N"]
  expect tab.count(css("dialog .stars")) == 0
}

test "after a roll runs out, the same edition can be run again from the start" {
  set_time_limit(120s)
  tab = start_monday()
  wait_for_report(tab)
  expect tab.texts(css(".lead"))
    == ["Roll 1 ran out before a patch met the sheet. Only 90 copies got out."]
  expect account(tab, "dialog") == ["36.0 m", "6.4 m", "72.0 m", "114.4 m"]
  expect tab.texts(css("dialog footer button")) == ["All editions", "Run it again"]
  tab.click("Run it again")
  expect account(tab, ".desk") == ["0.0 m", "0.0 m", "114.4 m", "114.4 m"]
  expect tab.is_focused("Hold to spin")
}

test "a key that's held through the end doesn't dismiss the report" {
  set_time_limit(120s)
  key = each("space", "enter")
  tab = start_monday()
  tab.key_down(key)
  wait_for_report(tab)
  tab.key_repeat(key)
  tab.key_up(key)
  expect tab.count(css("dialog")) == 1
  tab.press("escape")
  expect tab.is_visible("Start the press")
}

test "Saturday's report leads on to Sunday" {
  set_time_limit(120s)
  tab = start_edition(open_game(), "Election Special")
  for _ in 0..5 { make_join(tab) }
  wait_for_report(tab)
  tab.click("On to Sunday")
  expect tab.texts(css(".dateline")) == ["Sunday's Night Run"] and tab.is_visible("Start the press")
}
