// The Night Run, as it's played on the page.
import test_tabs { css, wait }
import ./helpers {
  account, cue, join_at_once, make_join, numbers_in, open_with_saved, records, standing,
  start_night, wait_for_cue, wait_for_report,
}

with test_tabs

const saved_week = `"monday":280,"tuesday":340,"wednesday":1,"thursday":2,"friday":3,"saturday":860`

test "a night that's left alone scores 109 copies, beside the week's records" {
  set_time_limit(120s)
  tab = open_with_saved("\{\"best\":\{{saved_week}}}")
  week = records(tab)[..6].list()
  expect week[0] == "★★★ best 280" and tab.texts(css(".dateline")) == ["Sunday's Night Run"]
  tab.click("Start the press")
  expect account(tab, ".desk") == ["0.0 m", "0.0 m", "100.0 m", "100.0 m"]
  expect standing(tab) == ["Roll", "1", "Speed", "3.6 m/s", "Waste", "0.0 m of 20 m allowed"]
  expect tab.texts(css(".desk .targets")) == ["★ at 500 · ★★ at 1200 · ★★★ at 2000"]

  wait_for_report(tab)
  expect tab.texts(css("dialog h2")) == ["Pressroom buried in ribbons"]
  expect tab.texts(css(".lead"))
    == ["Roll 1 ran out before a patch met the sheet. 109 copies got out."]
  expect tab.texts(css("dialog .stars")) == ["☆☆☆"]
  expect account(tab, "dialog") == ["43.6 m", "6.4 m", "50.0 m", "100.0 m"]
  expect tab.texts(css("dialog footer button")) == ["All editions", "Run it again"]
  tab.click("All editions")
  tab.reload()
  expect records(tab) == week + ["☆☆☆ best 109"]
}

test "the next roll is supplied once the spring has settled, and the button waits for it" {
  set_time_limit(120s)
  tab = start_night()
  make_join(tab)
  expect account(tab, ".desk")[3] == "100.0 m" and tab.is_visible("Hold to spin")
  expect standing(tab)[..4] == ["Roll", "2", "Speed", "3.6 m/s"]
  wait_for_cue(tab, "The join held.")
  expect account(tab, ".desk")[3] == "150.0 m"
  wasted = "{account(tab, ".desk")[1]} of 20 m allowed"
  expect standing(tab) == ["Roll", "2", "Speed", "3.8 m/s", "Waste", wasted]
}

test "a join that's made at once goes over the allowance, and the night is delivered" {
  set_time_limit(120s)
  tab = start_night()
  join_at_once(tab)
  wait_for_cue(tab, "Over")
  expect cue(tab) == "Over the allowance. This is the last roll." and tab.is_visible("Hands off")
  expect standing(tab)[3..5] == ["3.6 m/s", "Over the allowance!"]

  wait_for_report(tab)
  [copies] = numbers_in(tab, "dialog h2") else panic("the headline has no count")
  expect 170 <= copies <= 185 and tab.texts(css("dialog .stars")) == ["☆☆☆"]
  expect numbers_in(tab, "dialog tbody td:nth-child(4)")[0] >= 26
  expect tab.has_text(
    css(".lead"),
    "the waste was over the allowance of 20 m, so roll 2 was the last.",
  )
  expect account(tab, "dialog")[2..] == ["0.0 m", "100.0 m"]
  expect tab.texts(css("dialog footer button")) == ["All editions", "Run it again"]
  tab.click("All editions")
  expect records(tab)[6] == "☆☆☆ best {copies}"
}

test "leaving the page scores nothing, even on a night's last roll" {
  set_time_limit(120s)
  tab = start_night()
  join_at_once(tab)
  wait_for_cue(tab, "Over")
  tab.click("Pause")
  tab.reload()
  wait(5s)
  expect records(tab)[6] == "☆☆☆"
}
