// What a player has to read mustn't be cut off, whatever the size of the screen.
import test_tabs { BrowserTab, css, wait }
import ./helpers {
  join_at_once, open_at_size, open_with_saved, print_monday, start_monday, start_night_in,
  wait_for_cue,
}

with test_tabs

// The cue's letters are the color of the page, so they can be read only over the picture.
fn is_cue_on_the_picture(tab: BrowserTab) -> Bool {
  (letters, picture) = (tab.bounding_box(css(".cue span")), tab.bounding_box(css("canvas")))
  letters.x + letters.width <= picture.x + picture.width
    and letters.y + letters.height <= picture.y + picture.height + 0.5
}

test "a cue that takes two lines on a phone can be read to its end" {
  set_time_limit(120s)
  tab = start_monday()
  tab.resize(320, 568)
  tab.key_down("space")
  wait_for_cue(tab, "Nearly.")
  expect is_cue_on_the_picture(tab)
}

test "the paper's account fits on a phone when its figures have grown" {
  set_time_limit(120s)
  tab = start_monday()
  print_monday(tab)
  tab.resize(320, 568)
  expect not tab.overflows_horizontally(css("html, dialog"))
}

test "the whole press is in view when a shift starts, on any screen" {
  set_time_limit(120s)
  (width, height) = each((320, 568), (390, 760), (844, 390), (768, 1024), (1024, 640), (1920, 1080))
  tab = open_at_size(width, height)
  expect not tab.overflows_horizontally(css("html"))
  tab.click(css(".week button", showing: "Election Special"))
  tab.click("Start the press")
  wait(1s)
  picture = tab.bounding_box(css("canvas"))
  expect picture.y >= 0.0 and picture.y + picture.height <= F64(height)
  expect not tab.overflows_horizontally(css("html"))
}

// These have both sides of each of the style sheet's breakpoints, upright and on their side.
const widths = [280, 320, 344, 360, 390, 480, 568, 640, 641, 680, 768, 960, 961, 1920]
const heights = [320, 480, 481, 1080]

fn expect_all_in_view(tab: BrowserTab) {
  for width in widths {
    for height in heights {
      tab.resize(width, height)
      expect is_cue_on_the_picture(tab)
      expect not tab.overflows_horizontally(css("html, dialog"))
    }
  }
}

test "the menu fits every screen" {
  set_time_limit(120s)
  expect_all_in_view(open_with_saved(`{"best":{"monday":280,"saturday":860}}`))
}

test "a shift fits every screen, with each of its longest cues" {
  set_time_limit(120s)
  tab = start_monday()
  tab.key_down("space")
  for start in ["Nearly.", "Let go", "Running fast.", "Too fast!"] {
    wait_for_cue(tab, start)
    expect_all_in_view(tab)
  }
}

test "the report fits every screen" {
  set_time_limit(120s)
  tab = start_monday()
  print_monday(tab)
  expect_all_in_view(tab)
}

test "Sunday's briefing fits every screen, and so does a long night's record" {
  set_time_limit(120s)
  tab = open_with_saved(`{"best":{"sunday":123456}}`)
  tab.click(css(".week button", showing: "Night Run"))
  expect_all_in_view(tab)
}

test "a night's figures and its warning are in view with the picture, on a phone either way up" {
  set_time_limit(120s)
  (width, height) = each((280, 568), (390, 664), (568, 320), (844, 390), (1366, 768))
  tab = start_night_in(open_at_size(width, height))
  join_at_once(tab)
  wait_for_cue(tab, "Over")
  expect tab.count(css(".standing .warning")) == 1
  for box in tab.bounding_boxes(css("canvas, .standing > div")) {
    expect box.x >= 0.0 and box.x + box.width <= F64(width)
    expect box.y >= 0.0 and box.y + box.height <= F64(height)
  }

  expect not tab.overflows_horizontally(css("html"))
}
