// It's proved that letting go on the green makes a join that holds. These test that the page shows
// green just when the rules do.
import test_tabs { wait }
import ./helpers { Reader, arc_color, dial_percent, is_lit, lettered_at, open_game, start_edition }
import ./picture/ink { Lettering }

with test_tabs, Lettering = Reader {}

fn dial_word() -> Text { lettered_at(368.0, 185.0) }

// Thursday's thin paper is safe from 93.2% to 109.7%, until its creases come after seven seconds.
// The dial rounds to a whole number, so it may say either thing at 93% and at 110%.
test "the dial, the arc and the button are green only at the speeds that this paper can take" {
  set_time_limit(120s)
  tab = start_edition(open_game(), "Airmail Weekly")
  tab.key_down("space")
  wait(2s)
  var seen = List<(Text, Text, Bool)>()
  for _ in 0..47 {
    wait(100ms)
    percent = dial_percent()
    if percent < 93 { expect dial_word() == "SLOW" }
    if 93 < percent < 110 { expect dial_word() == "SAFE" }
    if percent > 110 { expect dial_word() == "FAST" }
    seen.push((dial_word(), arc_color(tab), is_lit(tab)))
  }

  expect Set.of(seen) == Set.of([
    ("SLOW", ink.caution, false),
    ("SAFE", ink.safe, false),
    ("SAFE", ink.safe, true),
    ("FAST", ink.danger, false),
  ])
}

test "a lopsided roll makes the dial waver, though the motor only gains" {
  set_time_limit(120s)
  tab = start_edition(open_game(), "Turf Times")
  tab.key_down("space")
  wait(3s)
  percents = List.filled_by(12, _ => {
    wait(100ms)
    dial_percent()
  })

  expect percents != percents.sorted()
}
