// The week's editions, and the demonstration that plays behind them.
import test_tabs { css, wait }
import ./helpers { cue, open_game, wait_for_cue }

with test_tabs

test "the demonstration behind the menu plays itself, and takes no input" {
  tab = open_game()
  tab.point_at(css("canvas"), 300.0, 300.0)
  tab.pointer_down()
  wait(1s)
  expect cue(tab).starts_with("Wait.")
  tab.pointer_up()
  wait_for_cue(tab, "The join held.")
}

test "Sunday is open from the start, with its own briefing and demonstration" {
  set_time_limit(120s)
  tab = open_game()
  expect tab.texts(css(".week button > small"))[5..] == ["Saturday · 5 joins", "Sunday · endless"]
  tab.click(css(".week button", showing: "Night Run"))
  expect tab.texts(css(".dateline")) == ["Sunday's Night Run"]
  expect tab.has_text(css(".briefing"), "your allowance of 20 m")
  wait_for_cue(tab, "The join held.")
}
