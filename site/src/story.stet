// What the morning paper says about a shift that has ended.
import fields
import ./rules/join { Join }
import ./rules/shift { Shift }
import ./rules/spinner { full_pace }
import ./words

pub data JoinRow { number: Int, speed: Text, pull: Text, stub: Text, verdict: Text }
pub JoinRow is fields.Fields

pub fn headline(shift: Shift) -> Text {
  if shift.is_wrecked() { return "Pressroom buried in ribbons" }
  "{shift.paper.web.copies} copies hit the street"
}

pub fn lead(shift: Shift) -> Text {
  copies = words.counted(shift.paper.web.copies, "copy", "copies")
  saved = if shift.is_night() { "{copies} got out." } else { "Only {copies} got out." }
  match shift.stage {
    :torn(join) => "{cause_of_tear(join)} {saved}"
    :ran_out => "Roll {shift.paper.current + 1} ran out before a patch met the sheet. {saved}"
    :clocked_off(_) => with_losses("You clocked off on roll {shift.paper.current + 1}.", shift)
    else => with_losses(cause_of_delivery(shift), shift)
  }
}

fn cause_of_delivery(shift: Shift) -> Text {
  night = shift.night else return "Every join held."
  last = shift.paper.rolls.size
  "Every join held, but the waste was over the allowance of {night.allowance} m, so roll {last} was the last."
}

fn cause_of_tear(join: Join) -> Text {
  (fault, jerk) = if join.slip > 0 {
    ("slow", "It dragged on the spring")
  } else {
    ("fast", "The sheet went slack and was snatched back")
  }

  paper = if join.is_creased { "creased paper" } else { "paper" }
  "The fresh roll was too {fault}, at {speed(join)}. {jerk}, and the {paper} gave way."
}

fn with_losses(opening: Str, shift: Shift) -> Text {
  pages = shift.paper.web.pages
  (joined, smudged) = (pages.count(page => page == :joined), pages.count(page => page == :smudged))
  losses = list_losses(shift.paper.stubs, joined, smudged) else return opening
  "{opening} The night cost {losses}."
}

fn list_losses(stubs: Int, joined: Int, smudged: Int) -> Text? {
  var parts = List<Text>()

  // Less than this would read as 0.0 m.
  if stubs >= 100 { parts.push("{words.meters(stubs)} left on the cores") }
  if joined > 0 {
    parts.push(words.counted(joined, "joined page", "joined pages"))
  }

  if smudged > 0 {
    parts.push(words.counted(smudged, "smudged page", "smudged pages"))
  }

  last = try parts.pop()
  if parts.is_empty() { last } else { "{parts.join(", ")} and {last}" }
}

pub fn against_record(copies: Int, best: Int) -> Text {
  if copies > best { return "A new record, up from {best}!" }
  if copies == best { "That equals your record." } else { "Your record is {best}." }
}

fn speed(join: Join) -> Text { "{(F64(full_pace - join.slip) / 100.0).to_fixed(1)}%" }

// The joins that held, and then any that tore or hadn't settled.
pub fn join_rows(shift: Shift) -> List<JoinRow> {
  var rows = List<JoinRow>()
  for join in shift.joins { rows.push(row(rows.size + 1, join, words.verdict(join))) }
  if shift.unheld_join() is some(join) {
    rows.push(row(rows.size + 1, join, if shift.is_wrecked() { "Torn" } else { "Unsettled" }))
  }

  rows
}

fn row(number: Int, join: Join, verdict: Str) -> JoinRow {
  // A torn join's peak is only where the paper gave way, and would make any tear look narrow.
  JoinRow {
    number,
    speed: speed(join),
    pull: if join.peak > join.strength {
      "over {join.strength} N"
    } else {
      "{join.peak} of {join.strength} N"
    },
    stub: words.meters(join.stub),
    verdict,
  }
}
