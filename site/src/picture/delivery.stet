// The end of the line: the folder, the bundles of good copies, and the bin for spoiled ones.
import browser
import math { pi }
import ./ink { Pen, Point, at, mix }
import ./layout { folder_mouth }
import ./room { floor }
import ../rules/paper { Paper, press_length }
import ../rules/web { Page, page_length }
import ../run { Run }

const copies_a_bundle = 50
const bundle_width = 44.0
const bundle_height = 30.0
const bundles_a_row = 3

// A night's bundles are carried off four rows at a time, while this many more copies are printed.
const bundles_a_load = 12
const copies_while_carried = 8.0

// The counter has room for this many digits at their full size.
const counter_digits = 5

// A page is in the air while this many more come off the press.
const pages_in_flight = 5

const outlet = folder_mouth.moved(12.0, 62.0)
const bin = at(964.0, floor - 56.0)

pub fn draw(pen: Pen, run: Run) {
  web = run.shift.paper.web
  draw_nameplate(pen, run.edition.title)
  if run.shift.is_night() {
    draw_roll_number(pen, run.shift.paper)
  } else {
    draw_roll_lamps(pen, run.shift.paper)
  }

  ink.box(pen, folder_mouth.moved(-12.0, 60.0), 14.0, floor - folder_mouth.y - 60.0, ink.dark_iron)
  draw_carried_load(pen, run)
  draw_bundles(pen, copies_in_stack(run))
  for number in max(web.pages.size - pages_in_flight, 0)..web.pages.size {
    draw_flying_page(pen, run, number)
  }

  draw_folder(pen, web.copies)
  draw_bin(pen, web.spoiled_pages())
}

fn draw_nameplate(pen: Pen, title: Str) {
  ink.box(pen, at(728.0, 446.0), 168.0, 34.0, ink.brass, rounding: 4.0)
  pen.font = "bold 18px Georgia, 'Times New Roman', serif"
  pen.text_align = :center
  pen.text_baseline = :middle
  pen.fill_style = ink.print
  pen.fill_text(title, 812, 464, 156)
}

// A night can't tell how many rolls it will have.
fn draw_roll_number(pen: Pen, paper: Paper) {
  ink.label(pen, "ROLL {paper.current + 1}", at(812.0, 514.0), 22, ink.steel)
}

// A weekday has a lamp for each roll, which stays lit once the roll has been on the press.
fn draw_roll_lamps(pen: Pen, paper: Paper) {
  for number in 0..paper.rolls.size {
    lamp = at(812.0 + 24.0 * (F64(number) - F64(paper.rolls.size - 1) / 2.0), 504.0)
    ink.disc(pen, lamp, 9.0, ink.panel)
    ink.disc(pen, lamp, 6.0, if number <= paper.current { ink.safe } else { ink.unlit })
  }

  ink.label(pen, "ROLL {paper.current + 1} OF {paper.rolls.size}", at(812.0, 530.0), 13, ink.steel)
}

fn draw_folder(pen: Pen, copies: Int) {
  ink.box(pen, folder_mouth.moved(-44.0, -20.0), 116.0, 84.0, ink.iron, rounding: 10.0)
  ink.box(pen, folder_mouth.moved(-32.0, -4.0), 92.0, 38.0, ink.panel, rounding: 4.0)
  digits = copies.zero_pad(4)
  ink.label(pen, digits, folder_mouth.moved(14.0, 16.0), counter_size(digits.size), ink.paper)
  ink.label(pen, "COPIES", folder_mouth.moved(14.0, 49.0), 12, ink.paper)
}

fn counter_size(digits: Int) -> Int { 30 * counter_digits / max(digits, counter_digits) }

// A digit is 0.56 of its size wide, and the counter's window is 92.
expect [4, 5].map(digits => counter_size(digits)) == [30, 30]
expect [5, 6, 7, 8, 9].all(digits => counter_size(digits) * digits * 56 < 92 * 100)

// The copies that are still in the bundles by the folder. A night's would pile up to its counter,
// so each full load is carried off. A weekday's never get that high, and they all stay.
fn copies_in_stack(run: Run) -> Int {
  copies = run.shift.paper.web.copies
  if run.shift.is_night() { copies % (bundles_a_load * copies_a_bundle) } else { copies }
}

fn draw_carried_load(pen: Pen, run: Run) {
  web = run.shift.paper.web
  if copies_in_stack(run) == web.copies { return }

  // Counting the part of a copy that's through the folder keeps the load from moving in jerks.
  through = run.travel() - F64(press_length + web.pages.size * page_length)
  part = if web.grade(web.pages.size) == :good { through / F64(page_length) } else { 0.0 }
  progress = (F64(copies_in_stack(run)) + part) / copies_while_carried + 2.0 * run.seconds_since_end
  if progress >= 1.0 { return }

  pen.save()
  pen.translate(150.0 * ink.ease(progress, 0.0, 1.0), 0)
  draw_bundles(pen, bundles_a_load * copies_a_bundle)
  pen.restore()
}

// The bottom left corner of the numbered bundle.
fn bundle_place(number: Int) -> Point {
  (column, row) = (F64(number % bundles_a_row), F64(number / bundles_a_row))
  at(1054.0 + column * (bundle_width + 3.0), floor - row * (bundle_height + 1.0))
}

fn draw_bundles(pen: Pen, copies: Int) {
  for number in 0..copies.ceil_div(copies_a_bundle) {
    count = min(copies - number * copies_a_bundle, copies_a_bundle)
    tall = bundle_height * F64(count) / F64(copies_a_bundle)
    corner = bundle_place(number).moved(3.0 * ink.scatter(number, 1), -tall)
    ink.box(pen, corner, bundle_width, tall, ink.paper, rounding: 2.0)
    for fold in 1..=count / 9 {
      ink.box(pen, corner.moved(0.0, tall - 5.0 * F64(fold)), bundle_width, 1.0, "#a9a59b")
    }

    if count == copies_a_bundle {
      for string in [11.0, 31.0] {
        ink.box(pen, corner.moved(string, 0.0), 2.0, tall, ink.crease)
      }
    }
  }
}

table page_color(page: Page) -> Str {
  :good    => ink.paper
  :joined  => ink.patch
  :smudged => ink.smudge
}

fn draw_flying_page(pen: Pen, run: Run, number: Int) {
  web = run.shift.paper.web
  since_cut = run.travel() - F64(press_length + (number + 1) * page_length)
  progress = since_cut / F64(pages_in_flight * page_length) + 2.0 * run.seconds_since_end
  if progress >= 1.0 { return }

  page = web.pages[number]
  stack = bundle_place(copies_in_stack(run) / copies_a_bundle).moved(bundle_width / 2.0, -14.0)
  target = if page == :good { stack } else { bin.moved(0.0, 12.0) }
  pen.save()
  pen.translate(mix(outlet.x, target.x, progress), mix(outlet.y, target.y, progress * progress))
  pen.rotate((progress * pi).sin() * (ink.scatter(number, 2) - 0.5) * 1.6)
  ink.box(pen, at(-19.0, -12.0), 38.0, 24.0, page_color(page), rounding: 1.5)
  ink.box(pen, at(-15.0, -9.0), 30.0, 4.0, ink.print)
  ink.box(pen, at(-15.0, -2.0), 12.0, 10.0, "#2fa8d5")
  for row in 0..3 {
    ink.box(pen, at(0.0, -2.0 + 4.0 * F64(row)), 15.0, 1.5, ink.small_print)
  }

  pen.restore()
}

fn draw_bin(pen: Pen, spoiled: Int) {
  for ball in 0..min(spoiled, 40) {
    place = bin.moved(52.0 * (ink.scatter(ball, 5) - 0.5), 3.0 - 0.6 * F64(ball))
    ink.disc(
      pen,
      place,
      8.0,
      if ball % 4 == 0 { ink.patch } else if ball % 2 == 0 { ink.smudge } else { "#bdb8b0" },
    )
  }

  sides = [
    bin.moved(-36.0, 0.0), bin.moved(36.0, 0.0), bin.moved(28.0, 56.0), bin.moved(-28.0, 56.0),
  ]
  ink.polygon(pen, sides, ink.dark_steel)
  ink.label(pen, "{spoiled}", bin.moved(0.0, 20.0), 20, ink.paper)
  ink.label(pen, "SPOILED", bin.moved(0.0, 41.0), 11, ink.paper)
}
