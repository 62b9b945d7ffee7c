import test_tabs { css }
import ./helpers/print_dialog { print_warning, print_warnings }
import ./helpers/workshop_page {
  bold_note, color_on_pad, draw_line, empty_note, notes, open_empty_workshop, ring_count, warning,
}

with test_tabs

test "a thin line is marked on its own face, until it's thickened" {
  set_time_limit(120s)
  tab = open_empty_workshop()
  tab.type("Brush", "2")
  draw_line(tab, "second", (50.0, 40.0), (50.0, 100.0))
  expect notes(tab) == [empty_note, warning()]
  expect color_on_pad(tab, "second", 50.0, 70.0) == "red"
  expect tab.attribute(css(".pad circle:first-of-type"), "cx") == "49.5"
  tab.click("Thicken")
  expect notes(tab) == [empty_note, bold_note] and ring_count(tab) == 0
  expect color_on_pad(tab, "second", 50.0, 70.0) == "ink"
  tab.click("Undo")
  expect notes(tab) == [empty_note, warning()]
}

test "a line that suits fine stripes is too fine for coarse ones, in print too" {
  set_time_limit(120s)
  tab = open_empty_workshop()
  tab.type("Brush", "6")
  draw_line(tab, "first", (50.0, 40.0), (50.0, 100.0))
  expect notes(tab) == [bold_note, empty_note]
  tab.type("Stripe spacing", "14")
  expect tab.texts(css(".slider b")) == ["2.4 mm", "1.4 mm"]
  expect notes(tab) == [warning(width: "2.8 mm"), empty_note]
  expect print_warnings(tab) == [print_warning("first")]
}

test "the pad and the print dialog both pass a bold face, and both warn of a thin nose" {
  set_time_limit(120s)
  tab = open_empty_workshop()
  draw_line(tab, "first", (60.0, 60.0), (60.0, 60.0))
  draw_line(tab, "first", (50.0, 115.0), (120.0, 115.0))
  expect notes(tab) == [bold_note, empty_note] and ring_count(tab) == 0
  tab.click("Print on film")
  expect tab.is_visible("Print the fans") and tab.count(css("dialog .alert")) == 0
  tab.click("Close")

  tab.type("Brush", "2")
  draw_line(tab, "first", (85.0, 75.0), (85.0, 95.0))
  expect notes(tab) == [warning(), empty_note]
  expect print_warnings(tab) == [print_warning("first")]
}
