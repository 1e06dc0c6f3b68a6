// The week's editions, and the demonstration that plays behind them.
import test_tabs { css, wait }
import ./helpers { cue, open_game, open_with_saved, wait_for_cue }

with test_tabs

test "the demonstration behind the menu plays itself, and takes no input" {
  tab = open_game()
  tab.point_at(css("canvas"), 300.0, 300.0)
  tab.pointer_down()
  wait(1s)
  expect cue(tab).starts_with("Wait.")
  tab.pointer_up()
  wait_for_cue(tab, "The join held.")
}

test "Sunday is open from the start, with its own briefing and demonstration" {
  set_time_limit(120s)
  tab = open_game()
  expect tab.texts(css(".week button > small"))[5..] == ["Saturday · 5 joins", "Sunday · endless"]
  tab.click(css(".week button", showing: "Night Run"))
  expect tab.texts(css(".dateline")) == ["Sunday's Night Run"]
  expect tab.has_text(css(".briefing"), "your allowance of 20 m")
  wait_for_cue(tab, "The join held.")
}

test "the page opens on the first edition that has no record, or else on Sunday" {
  (best, dateline) = each(
    (`"monday":280,"wednesday":1,"sunday":109`, "Tuesday's Evening Echo"),
    (
      `"monday":1,"tuesday":2,"wednesday":3,"thursday":4,"friday":5,"saturday":6,"sunday":7`,
      "Sunday's Night Run",
    ),
  )
  expect open_with_saved("\{\"best\":\{{best}}}").texts(css(".dateline")) == [dateline]
}

test "a demonstration's end stays on show, and then the same edition's starts again" {
  set_time_limit(120s)
  tab = open_game()
  wait(15s)
  wait_for_cue(tab, "The edition is out.")
  wait(2300ms)
  expect cue(tab) == "The edition is out."
  wait(400ms)
  expect cue(tab) == "Wait. What's left on the old roll will be wasted."
  expect tab.texts(css(".dateline")) == ["Monday's Parish Gazette"]
  expect tab.is_visible("Start the press") and tab.count(css("dialog")) == 0
}
