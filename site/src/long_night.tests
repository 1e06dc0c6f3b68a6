// Nights that are kept going on the page, by joins at the very end of each roll.
import test_tabs { BrowserTab, becomes_true, css, wait }
import ./helpers {
  account, color, copies, cue, is_lit, join_at_once, numbers_in, open_at_size, open_with_saved,
  records, scuff, standing, start_night, start_night_in, wait_for_cue, wait_for_report,
}
import ./picture/ink

with test_tabs

// Holds at the last frame of "Hold now!", and lets go on the last green. The old roll has less than
// 3.5 m by then, so that with the fresh roll and the press's paper there's less than 60 m.
fn join_at_the_core(tab: BrowserTab) {
  wait_for_cue(tab, "Hold now!")
  wait(400ms)
  tab.key_down("space")
  wait(3s)
  expect becomes_true(3s, () => is_lit(tab) and numbers_in(tab, ".remaining dd")[0] < 60)
  tab.key_up("space")
  wait(1300ms)
  wait_for_cue(tab, "The join held.")
}

// Looking at the page is slow, so this skips the time before the last call could come.
fn dare(tab: BrowserTab, joins: Int) {
  for join in 0..joins {
    wait(250s / min(18 + join, 30) - (if join == 0 { 8s } else { 6700ms }))
    join_at_the_core(tab)
  }
}

// Every night's first join is dealt alike in a test, and this one leaves about 19 m.
test "a miss can bring the desk's warning, and a daring join can take it away" {
  set_time_limit(120s)
  tab = start_night()
  wait(3s)
  join_at_once(tab)
  wait(3s)
  expect standing(tab)[4..] == ["Waste", "19.5 m of 20 m allowed"]
  scuff(tab, 1)
  wait(2500ms)
  expect standing(tab)[4..] == ["Over the allowance!", "20.3 m of 20 m allowed"]
  expect tab.count(css(".standing .warning")) == 1

  join_at_the_core(tab)
  expect standing(tab)[4] == "Waste" and standing(tab)[5].ends_with("of 21 m allowed")
  expect tab.count(css(".standing .warning")) == 0 and account(tab, ".desk")[3] == "200.0 m"
}

// The roll gains so little between tries that it's still far too slow when the patch comes round.
fn tear(tab: BrowserTab) {
  wait(800ms)
  tab.key_down("space")
  wait(600ms)
  while not cue(tab).starts_with("Stuck") and not cue(tab).contains("torn") {
    tab.key_up("space")
    tab.key_down("space")
    wait(100ms)
  }

  tab.key_up("space")
  wait_for_report(tab)
  expect tab.has_text(css(".lead"), "The fresh roll was too slow")
}

fn night_with_best_of_1300(joins: Int) -> BrowserTab {
  tab = start_night_in(open_with_saved(`{"best":{"sunday":1300}}`))
  dare(tab, joins)
  tab
}

test "a night that tears at about 900 copies earns a star, and leaves a better record standing" {
  set_time_limit(180s)
  tab = night_with_best_of_1300(7)
  tear(tab)
  expect 850 <= copies(tab) <= 950 and tab.texts(css("dialog .stars")) == ["★☆☆"]
  expect tab.is_visible("Your record is 1300.")
  tab.click("All editions")
  expect records(tab)[6] == "★★☆ best 1300"
}

test "a night that tears at about 1,400 copies earns two stars, and takes the record" {
  set_time_limit(180s)
  tab = night_with_best_of_1300(11)
  tear(tab)
  score = copies(tab)
  expect 1350 <= score <= 1450 and tab.texts(css("dialog .stars")) == ["★★☆"]
  expect tab.is_visible("A new record, up from 1300!")
  tab.reload()
  expect records(tab)[6] == "★★☆ best {score}"
}

test "leaving the page at 1,500 copies leaves the night's record as it was" {
  set_time_limit(180s)
  tab = night_with_best_of_1300(12)
  expect becomes_true(5s, () => copies(tab) >= 1500)
  tab.click("Pause")
  tab.reload()
  expect records(tab)[6] == "★★☆ best 1300"
}

test "at 1,290 copies, clocking off takes a record of 1,300, and leaving the page doesn't" {
  set_time_limit(180s)
  is_clocked_off = each(true, false)
  tab = night_with_best_of_1300(10)
  expect becomes_true(8s, () => copies(tab) >= 1287)
  tab.set_frame_rate(50)
  while copies(tab) < 1290 { wait(20ms) }
  tab.click("Pause")
  expect copies(tab) == 1290
  if is_clocked_off {
    tab.click("Clock off")
    wait_for_report(tab)
    expect tab.texts(css("dialog h2")) == ["1306 copies hit the street"]
    expect tab.texts(css("dialog .stars")) == ["★★☆"]
    expect tab.is_visible("A new record, up from 1300!")
    expect tab.has_text(css(".lead"), "You clocked off on roll 11.")
    tab.click("All editions")
  } else {
    tab.reload()
  }

  expect records(tab)[6] == (if is_clocked_off { "★★☆ best 1306" } else { "★★☆ best 1300" })
}

// The right-hand bundles of the first row, the third and the fifth.
fn has_bundles(tab: BrowserTab) -> List<Bool> {
  [581.0, 519.0, 457.0].map(y => color(tab, 1154.0, y) == ink.paper)
}

test "a night's bundles are carried off at 600 copies, and the stack starts again" {
  set_time_limit(180s)
  tab = start_night()
  dare(tab, 4)
  expect becomes_true(8s, () => copies(tab) >= 500)
  expect has_bundles(tab) == [true, true, false]
  join_at_the_core(tab)
  wait(1s)
  expect 610 <= copies(tab) < 650 and has_bundles(tab) == [false, false, false]
}

fn is_on_screen(tab: BrowserTab, target: Str) -> Bool {
  box = tab.bounding_box(target)
  box.x >= 0.0 and box.y >= 0.0 and box.x + box.width <= 390.0 and box.y + box.height <= 664.0
}

fn expect_long_night(joins: Int) {
  tab = start_night_in(open_at_size(390, 664))
  dare(tab, joins)
  expect copies(tab) > 120 * joins and account(tab, ".desk")[3] == "{50 * (joins + 2)}.0 m"
  expect standing(tab)[..5] == ["Roll", "{joins + 1}", "Speed", "6.0 m/s", "Waste"]
  expect standing(tab)[5].ends_with("of {20 + joins} m allowed")

  wait_for_report(tab)
  expect tab.texts(css("dialog h2")) == ["Pressroom buried in ribbons"]
  expect tab.has_text(css(".lead"), "Roll {joins + 1} ran out")
  expect tab.texts(css("dialog .stars")) == ["★★★"]
  expect tab.texts(css("dialog tbody td:first-child")) == List.filled_by(joins, row => "{row + 1}")
  pulls = tab.texts(css("dialog tbody td:nth-child(3)"))
  expect pulls[5].ends_with("of 740 N") and pulls[7].ends_with("of 555 N")

  // The desk behind it has its longest figures now.
  for (width, height) in [(280, 568), (568, 320), (641, 481), (390, 664)] {
    tab.resize(width, height)
    expect not tab.overflows_horizontally(css("html, dialog, .standing"))
  }

  expect is_on_screen(tab, css("dialog h2")) and is_on_screen(tab, "Run it again")
  tab.scroll_by(css("dialog"), 0.0, 10_000.0)
  last_join = css("dialog tbody tr:last-child td:first-child")
  expect is_on_screen(tab, last_join)
  expect not tab.bounding_box(last_join).overlaps(tab.bounding_box(css("dialog footer")))
  tab.click("Run it again")
  expect standing(tab)[..2] == ["Roll", "1"]
}

// That's more joins than a table has on a page. slow/hundred_joins.sh plays a hundred.
test "a long night's report lists every join, and its buttons stay in reach on a phone" {
  set_time_limit(6m)
  expect_long_night(26)
}
