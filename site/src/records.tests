import test_tabs { css, wait }
import ./helpers {
  numbers_in, open_game, open_with_saved, print_monday, records, start_edition, start_monday,
  start_night_in, wait_for_cue, wait_for_report,
}

with test_tabs

test "a delivered edition is remembered, and the page then opens on the next" {
  set_time_limit(120s)
  tab = start_monday()
  print_monday(tab)
  copies = numbers_in(tab, "dialog h2")[0]
  tab.reload()
  expect records(tab)[..2] == ["★★☆ best {copies}", "☆☆☆"]
  expect tab.texts(css(".dateline")) == ["Tuesday's Evening Echo"]
}

test "a worse shift leaves the record standing" {
  set_time_limit(120s)
  tab = start_edition(open_with_saved(`{"best":{"monday":280,"tuesday":5}}`), "Parish Gazette")
  print_monday(tab)
  expect tab.is_visible("Your record is 280.")
  tab.click("All editions")
  expect records(tab)[..3] == ["★★★ best 280", "★☆☆ best 5", "☆☆☆"]
}

test "a better shift takes the record, and keeps what another tab has saved meanwhile" {
  set_time_limit(120s)
  tab = start_edition(open_with_saved(`{"best":{"monday":100}}`), "Parish Gazette")
  tab.store(:local, "flying-splice.records", `{"best":{"monday":200,"tuesday":340}}`)
  print_monday(tab)
  copies = numbers_in(tab, "dialog h2")[0]
  expect tab.is_visible("A new record, up from 200!")
  tab.reload()
  expect records(tab)[..3] == ["★★☆ best {copies}", "★★☆ best 340", "☆☆☆"]
}

test "a night that ties the record says so" {
  set_time_limit(120s)
  tab = start_night_in(open_with_saved(`{"best":{"sunday":109}}`))
  wait_for_report(tab)
  expect tab.texts(css(".lead"))
    == ["Roll 1 ran out before a patch met the sheet. 109 copies got out."]
  expect tab.is_visible("That equals your record.")
}

test "neither a demonstration nor a wreck sets a record" {
  set_time_limit(120s)
  tab = open_game()
  wait(15s)
  wait_for_cue(tab, "The edition is out.")
  tab.click("Start the press")
  wait_for_report(tab)
  tab.click("All editions")
  expect records(tab) == List.filled(7, "☆☆☆")
}

test "records that can't be read count as none" {
  expect records(open_with_saved("ribbons")) == List.filled(7, "☆☆☆")
}

test "a shift still gets its report when nothing can be saved" {
  set_time_limit(120s)
  tab = start_monday()
  tab.set_storage_full(true)
  print_monday(tab)
  expect tab.has_text(css("dialog h2"), "hit the street")
}
