// How the page puts the rules' numbers into words.
import ./rules/edition { Edition, Stars }
import ./rules/join { Join }
import ./rules/spinner { Stride, ticks_a_second }

// Rounds down to a tenth of a meter.
pub fn meters(millimeters: Int) -> Text { tenths_as_meters(millimeters / 100) }

pub fn tenths_as_meters(tenths: Int) -> Text { "{tenths / 10}.{tenths % 10} m" }

expect meters(0) == "0.0 m" and meters(12_399) == "12.3 m"

// `with_noun` would put a comma in a large count, where the desk and the headline have none.
pub fn counted(count: Int, singular: Str, plural: Str) -> Text {
  "{count} {if count == 1 { singular } else { plural }}"
}

pub fn speed(stride: Stride) -> Text { "{meters(stride * ticks_a_second)}/s" }

expect speed(18) == "3.6 m/s" and speed(30) == "6.0 m/s"

pub fn verdict(join: Join) -> Str {
  if join.is_clean() {
    if join.is_daring() { "Masterly" } else { "Clean" }
  } else {
    if join.is_daring() { "Close shave" } else { "Rough" }
  }
}

pub fn stars(count: Stars) -> Text { "★".repeat(count) + "☆".repeat(3 - count) }

// A star that's just for finishing isn't listed.
pub fn targets(edition: Edition) -> Text {
  var parts = List<Text>()
  for index, copies in edition.targets() {
    if copies > 0 { parts.push("{"★".repeat(index + 1)} at {copies}") }
  }

  parts.join(" · ")
}

pub fn length(edition: Edition) -> Text {
  if edition.weekday is some(weekday) { "{weekday.joins} joins" } else { "endless" }
}

pub fn day(edition: Edition) -> Text { edition.name[..1].upper_ascii() + edition.name[1..] }

pub table briefing(edition: Edition) -> Str {
  :monday    => "A slow press and stout paper. Nobody minds much if the Gazette is late."
  :tuesday   => "The inner layers are creased. They tear sooner, so the green band narrows."
  :wednesday => "Lopsided rolls fool the needle, so trust the flag and the color of the arc."
  :thursday  => "Thin paper, with bands of creases. There's a smooth stretch between them."
  :friday    => "A fast press, with lopsided rolls and creased cores."
  :saturday  => "Flat out on the worst paper in the warehouse, with the whole town waiting."
  :sunday    => "Each join fetches another roll and speeds up the press, until the waste is over your allowance of 20 m. Leave less than 2 m on a core to earn 1 m more."
}
