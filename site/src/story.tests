import ./helpers { daring_night, join_at_flag, watch }
import ./rules/edition { Edition }
import ./rules/old_hand

test "a join's row gives its speed, its pull and its stub" {
  join = Join { slip: -380, strength: 675, is_creased: true, bulge: 0, stub: 1290, peak: 533 }
  expect row(2, join, words.verdict(join)) == JoinRow {
    number: 2,
    speed: "103.8%",
    pull: "533 of 675 N",
    stub: "1.2 m",
    verdict: "Close shave",
  }
}

test "the story says why the web tore" {
  join = Join { slip: 700, strength: 675, is_creased: true, bulge: 0, stub: 0 }
  expect cause_of_tear(join)
    == "The fresh roll was too slow, at 93.0%. It dragged on the spring, and the creased paper gave way."
  expect cause_of_tear(Join { ..join, slip: -2000, is_creased: false })
    == "The fresh roll was too fast, at 120.0%. The sheet went slack and was snatched back, and the paper gave way."
}

test "a verdict goes by the match and by the stub" {
  join = Join { slip: 0, strength: 900, is_creased: false, bulge: 0, stub: 0 }
  cases = [(250, 1999), (-250, 2000), (251, 1999), (-251, 2000)]
  expect cases.map(((slip, stub)) => "{words.verdict(Join { ..join, slip, stub })}")
    == ["Masterly", "Clean", "Close shave", "Rough"]
}

test list_losses {
  12_399, 3, 1  => "12.3 m left on the cores, 3 joined pages and 1 smudged page"
  100, 2, 0     => "0.1 m left on the cores and 2 joined pages"
  99, 2, 5      => "2 joined pages and 5 smudged pages"
  1, 1, 0       => "1 joined page"
  0, 1000, 1200 => "1000 joined pages and 1200 smudged pages"
  3100, 0, 0    => "3.1 m left on the cores"
  0, 0, 2       => "2 smudged pages"
  99, 0, 0      => none
}

test "a tie isn't a new record" {
  expect [249, 250, 251].map(copies => against_record(copies, 250))
    == ["Your record is 250.", "That equals your record.", "A new record, up from 250!"]
}

test "the story says which roll ran out" {
  var shift = Edition.monday.deal(1)
  while not shift.is_over() {
    if shift.joins.is_empty() { old_hand.work(edit shift, 6000) }
    _ = shift.tick()
  }

  expect lead(shift).starts_with("Roll 2 ran out")
}

// Seven joins at the core and one farther out leave just this many when roll 9 runs out.
test "the story writes its count as the desk does, without a comma" {
  var run = daring_night(1, 7)
  join_at_flag(edit run, 13_400)
  while not run.shift.is_over() { watch(edit run, 1) }
  expect lead(run.shift) == "Roll 9 ran out before a patch met the sheet. 1053 copies got out."
}

test "a join that was clocked off as it settled comes last in the table, and isn't said to hold" {
  var shift = daring_night(1, 1).shift
  while shift.stage is not :settling(_, _) {
    old_hand.work(edit shift, 6000)
    _ = shift.tick()
  }

  shift.clock_off()
  expect join_rows(shift).map(it => it.verdict) == ["Masterly", "Unsettled"]
  expect lead(shift).starts_with("You clocked off on roll 3. The night cost ")
}
