// Pages containing a join never count as good copies. These follow that rule to each place where
// the page gives a count, on shifts in which some of the pages are spoiled.
import test_tabs { BrowserTab, css, wait }
import ./helpers {
  Reader, account, lettered_at, make_join, numbers_in, open_with_saved, print_monday, records,
  scuff, start_edition, start_monday, start_night, wait_for_cue, wait_for_green, wait_for_report,
}
import ./picture/ink { Lettering }

with test_tabs, Lettering = Reader {}

fn folder_counter() -> Text { lettered_at(1038.0, 366.0) }

fn bin_counter() -> Text { lettered_at(964.0, 548.0) }

// The ledger's printed paper is proved to be that of the good pages, which are 0.4 m each.
fn pages_printed(tab: BrowserTab, within: Str) -> Int {
  [meters, tenths] = numbers_in(tab, "{within} .printed dd") else panic("the ledger has no figure")
  (10 * meters + tenths) / 4
}

// Monday's press cuts nine pages a second, so it has cut 112 after 12.5 seconds.
test "the pages with a join in them go on the bin's counter, and on no other" {
  set_time_limit(120s)
  tab = start_monday()
  started = Clock.now()
  make_join(tab)
  wait(started + 12_500ms - Clock.now())

  copies = pages_printed(tab, ".desk")
  expect 100 <= copies < 112
  expect tab.texts(css(".count p")) == ["{copies} good copies"]
  expect (folder_counter(), bin_counter()) == ("0{copies}", "{112 - copies}")
}

// Each of these scuffs lies across two pages, and 58 have been cut after 6.5 seconds.
test "the pages that a brush has scuffed go on the bin's counter, and on no other" {
  set_time_limit(120s)
  tab = start_monday()
  wait(200ms)
  expect (folder_counter(), bin_counter()) == ("0001", "0")
  scuff(tab, 6)
  wait(3300ms)
  expect tab.texts(css(".count p")) == ["46 good copies"]
  expect (folder_counter(), bin_counter()) == ("0046", "12")
  expect account(tab, ".desk") == ["18.4 m", "4.8 m", "91.2 m", "114.4 m"]
}

test "a wreck's report leaves the spoiled pages out of the copies that got out" {
  set_time_limit(120s)
  tab = start_monday()
  scuff(tab, 6)
  wait_for_report(tab)
  expect tab.has_text(css(".lead"), "Only 78 copies got out.")
  expect (folder_counter(), bin_counter()) == ("0078", "12")
}

// The scuffs leave the count so near to a second star that the joined pages alone would earn it.
test "the headline, the stars and the record go by the good copies" {
  set_time_limit(120s)
  tab = start_edition(open_with_saved(`{"best":{"monday":245}}`), "Parish Gazette")
  scuff(tab, 5)
  print_monday(tab)
  [_, _, joined, smudged] = numbers_in(tab, ".lead") else panic("the story gives no losses")
  copies = pages_printed(tab, "dialog")
  expect copies < 245 and copies + joined >= 246 and smudged >= 6

  expect tab.texts(css("dialog h2")) == ["{copies} copies hit the street"]
  expect tab.texts(css("dialog .stars")) == ["★☆☆"]
  expect tab.attribute(css("dialog .stars"), "aria-label") == "1 of 3 stars"
  expect tab.is_visible("Your record is 245.")
  expect (folder_counter(), bin_counter()) == ("0{copies}", "{joined + smudged}")
  tab.click("All editions")
  expect records(tab)[0] == "★☆☆ best 245"
}

// The fresh roll takes 3.9 seconds to match the press, and then gains 6% a second.
test "the picture's other figures follow the shift" {
  set_time_limit(120s)
  tab = start_monday()
  tab.key_down("space")
  wait(5s)
  expect lettered_at(30.0, 25.0) == "18.0 m ON THE ROLL"
  expect (lettered_at(368.0, 166.0), lettered_at(368.0, 185.0)) == ("106%", "SAFE")
  expect lettered_at(812.0, 530.0) == "ROLL 1 OF 3"

  wait_for_green(tab)
  tab.key_up("space")
  wait_for_cue(tab, "The join held.")
  expect lettered_at(812.0, 530.0) == "ROLL 2 OF 3" and lettered_at(0.0, -11.0) == "ROUGH"
  stamp = lettered_at(0.0, 20.0)
  wait_for_report(tab)
  expect stamp == "{tab.texts(css("dialog tbody td:nth-child(4)"))[0]} left on the core"
}

test "a night's nameplate gives the roll, and no total" {
  set_time_limit(120s)
  tab = start_night()
  make_join(tab)
  wait(3s)
  expect lettered_at(812.0, 514.0) == "ROLL 2"
  expect not Lettering.write.calls.any(call => call.args.text.starts_with("ROLL 2 OF"))
  expect folder_counter() == pages_printed(tab, ".desk").zero_pad(4)
}
