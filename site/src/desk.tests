import test_tabs { css }
import ./helpers { account, start_monday, wait_for_cue }

with test_tabs

// Monday's first roll has 42.4 m, of which 6.4 m is in the press when the tail comes off the core.
test "a roll that runs out leaves 90 copies, and wastes what was in the press" {
  tab = start_monday()
  expect account(tab, ".desk") == ["0.0 m", "0.0 m", "114.4 m", "114.4 m"]
  expect tab.texts(css(".desk .targets")) == ["★★ at 246 · ★★★ at 266"]
  expect tab.count(css(".standing")) == 0
  wait_for_cue(tab, "The old roll has run out!")
  expect tab.texts(css(".count p")) == ["90 good copies"]
  expect account(tab, ".desk") == ["36.0 m", "6.4 m", "72.0 m", "114.4 m"]

  whole = tab.bounding_box(css(".desk .bar")).width
  expect tab.bounding_box(css(".desk .bar .printed")).width.is_near(whole * 36.0 / 114.4, 1.0)
  expect tab.bounding_box(css(".desk .bar .wasted")).width.is_near(whole * 6.4 / 114.4, 1.0)
}
