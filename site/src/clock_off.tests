// Clocking off from a night, as it's done on the page.
import test_tabs { BrowserTab, css, wait }
import ./helpers {
  Reader, account, cue, lettered_at, records, start_night, wait_exactly, wait_for_report,
}
import ./picture/ink { Lettering }

with test_tabs, Lettering = Reader {}

fn clock_off(tab: BrowserTab) {
  tab.click("Pause")
  tab.click("Clock off")
  wait_for_report(tab)
}

// The report's headline and its story.
fn front_page(tab: BrowserTab) -> List<Text> { tab.texts(css("dialog :is(h2, .lead)")) }

fn verdicts(tab: BrowserTab) -> List<Text> { tab.texts(css("dialog tbody td:last-child")) }

// Every night is dealt alike in a test, and has its patch at the brush after this long a hold.
fn join_after(tab: BrowserTab, ms: Int) {
  wait_exactly(tab, ms - 3850)
  tab.key_down("space")
  wait_exactly(tab, 3845)
  tab.key_up("space")
  wait_exactly(tab, 5)
}

test "a night that's clocked off before any paper has moved has the 16 copies in the press" {
  set_time_limit(120s)
  tab = start_night()
  clock_off(tab)
  expect front_page(tab) == ["16 copies hit the street", "You clocked off on roll 1."]
  expect tab.texts(css("dialog .stars")) == ["☆☆☆"]
  expect account(tab, "dialog") == ["6.4 m", "0.0 m", "93.6 m", "100.0 m"]
  expect tab.texts(css("dialog footer button")) == ["All editions", "Run it again"]
}

test "the report, the desk, the folder and the menu all count the copies that were on their way" {
  set_time_limit(120s)
  tab = start_night()
  wait(5500ms)
  tab.click("Pause")
  expect tab.texts(css(".count p")) == ["49 good copies"]
  tab.click("Clock off")
  wait(2s)
  expect cue(tab) == "The edition is out." and tab.count(css(".wrecked, .paused, dialog")) == 0

  wait_for_report(tab)
  expect front_page(tab)[0] == "65 copies hit the street"
  expect tab.texts(css(".count p")) == ["65 good copies"] and lettered_at(1038.0, 366.0) == "0065"
  expect account(tab, "dialog") == ["26.0 m", "0.2 m", "73.8 m", "100.0 m"]
  tab.click("All editions")
  expect records(tab)[6] == "☆☆☆ best 65"
}

test "the record is kept for a player who doesn't stay for the report" {
  set_time_limit(120s)
  tab = start_night()
  tab.click("Pause")
  tab.click("Clock off")
  tab.reload()
  expect records(tab)[6] == "☆☆☆ best 16"
}

test "the report lists a clocked-off night's join, and what it cost" {
  set_time_limit(120s)
  tab = start_night()
  join_after(tab, 11_250)
  wait_exactly(tab, 7800)
  expect tab.texts(css(".count p")) == ["173 good copies"]
  clock_off(tab)
  expect front_page(tab) == [
    "189 copies hit the street",
    "You clocked off on roll 2. The night cost 3.1 m left on the cores and 1 joined page.",
  ]
  expect verdicts(tab) == ["Clean"]
  expect account(tab, "dialog") == ["75.6 m", "3.8 m", "70.6 m", "150.0 m"]
}

test "a hold that was clocked off doesn't carry into the next night" {
  set_time_limit(120s)
  tab = start_night()
  tab.key_down("space")
  wait(4s)
  clock_off(tab)
  expect front_page(tab)[0] == "52 copies hit the street" and tab.count(css("dialog table")) == 0
  expect account(tab, "dialog") == ["20.8 m", "0.0 m", "79.2 m", "100.0 m"]

  tab.click("Run it again")
  wait(1s)
  expect tab.is_visible("Hold to spin") and lettered_at(368.0, 166.0) == "0%"
  tab.key_up("space")
  wait(100ms)
  expect cue(tab).starts_with("Wait.")
}

test "clocking off wins over a hold that's about to start the press again" {
  set_time_limit(120s)
  tab = start_night()
  tab.key_down("space")
  wait(4s)
  tab.click("Pause")
  tab.key_up("space")
  tab.key_down("space")
  wait(300ms)
  expect tab.is_visible("Keep holding…")
  tab.click("Clock off")
  wait(1s)
  tab.key_up("space")
  wait_for_report(tab)
  expect front_page(tab) == ["52 copies hit the street", "You clocked off on roll 1."]
}

// The last roll goes by three times as fast, from when the join has held.
test "the last roll can be clocked off, and what's on it stays as remaining" {
  set_time_limit(120s)
  tab = start_night()
  join_after(tab, 4500)
  wait_exactly(tab, 1200)
  wait_exactly(tab, 3270)
  clock_off(tab)
  expect front_page(tab)[0] == "154 copies hit the street"
  expect front_page(tab)[1].starts_with("You clocked off on roll 2.")
  expect account(tab, "dialog") == ["61.6 m", "28.0 m", "10.4 m", "100.0 m"]
}

test "a join that has only just stuck is listed as unsettled, and has spoiled no page" {
  set_time_limit(120s)
  tab = start_night()
  join_after(tab, 11_250)
  clock_off(tab)
  expect front_page(tab) == [
    "117 copies hit the street",
    "You clocked off on roll 2. The night cost 3.1 m left on the cores.",
  ]
  expect verdicts(tab) == ["Unsettled"]
  expect account(tab, "dialog") == ["46.8 m", "3.2 m", "50.0 m", "100.0 m"]
}
