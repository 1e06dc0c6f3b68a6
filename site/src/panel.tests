// The panel of a stopped press. test/stopped_panel.py tries it with large text and a wide finger.
import test_tabs { css, wait }
import ./helpers { copies, open_game, open_on_touch_screen, records, start_edition, start_night }

with test_tabs

test "on a very small screen, the button is off the words and a tap in the middle carries on" {
  set_time_limit(120s)
  tab = start_edition(open_on_touch_screen(240, 430), each("Night Run", "Parish Gazette"))
  wait(1s)
  tab.tap("Pause")
  words = tab.bounding_boxes(css(".paused :is(h2, p)"))
  for button in tab.bounding_boxes(css(".paused button")) {
    expect words.size == 2 and not words.any(box => box.overlaps(button))
  }

  picture = tab.bounding_box(css("canvas"))
  tab.finger_down(css("canvas"), picture.width / 2.0, picture.height / 2.0)
  tab.finger_up()
  expect tab.is_visible("Pause") and copies(tab) == 9
}

test "a stopped night can only be clocked off" {
  set_time_limit(120s)
  tab = start_night()
  wait(8s)
  tab.click("Pause")
  expect copies(tab) == 72 and tab.texts(css(".paused button")) == ["Clock off"]
}

test "any other day can only be given up, which scores nothing" {
  set_time_limit(120s)
  tab = open_game()
  for title in [
    "Parish Gazette", "Evening Echo", "Turf Times", "Airmail Weekly", "Market Flyer",
    "Election Special",
  ] {
    _ = start_edition(tab, title)
    wait(500ms)
    tab.click("Pause")
    expect tab.texts(css(".paused button")) == ["Give up this shift"]
    tab.click("Give up this shift")
  }

  expect records(tab) == List.filled(7, "☆☆☆")
}
