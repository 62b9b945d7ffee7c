import test_tabs { css, in_row }
import ./helpers/workshop_page { color_on_pad, draw_line, open_empty_workshop }

with test_tabs

const bold = "Every detail is bold enough for these stripes."
const empty = "There's nothing to hide yet. Two eyes and a mouth will do."

fn warning(width: Str) -> Text {
  "The parts ringed in red are under {width} wide, which is too fine for these stripes."
}

test "a thin line is marked on its own face, until it's thickened" {
  set_time_limit(120s)
  tab = open_empty_workshop()
  tab.type("Brush", "2")
  draw_line(tab, "second", (50.0, 40.0), (50.0, 100.0))
  expect tab.texts(css(".verdict p")) == [empty, warning("1.6 mm")]
  expect color_on_pad(tab, "second", 50.0, 70.0) == "red"
  expect tab.attribute(css(".pad circle:first-of-type"), "cx") == "49.5"
  tab.click("Thicken")
  expect tab.texts(css(".verdict p")) == [empty, bold] and tab.count(css(".pad circle")) == 0
  expect color_on_pad(tab, "second", 50.0, 70.0) == "ink"
  tab.click("Undo")
  expect tab.texts(css(".verdict p")) == [empty, warning("1.6 mm")]
}

test "a thin smile that's carved in a mask is still open from tip to tip once it's thickened" {
  set_time_limit(120s)
  tab = open_empty_workshop()
  tab.click(in_row("The first face", "Carve a mask"))
  tab.type("Brush", "2")
  draw_line(tab, "first", (85.0, 110.0), (115.0, 105.0))
  tab.click("Thicken")
  expect tab.texts(css(".verdict p")) == [bold, empty]
  for i in -10..10 {
    aside = 3.0 * F64(i)
    expect color_on_pad(tab, "first", 85.0 + aside, (109.5 - aside.abs() / 6.0).round()) == "paper"
  }
}

test "a line that suits fine stripes is too fine for coarse ones" {
  set_time_limit(120s)
  tab = open_empty_workshop()
  tab.type("Brush", "6")
  draw_line(tab, "first", (50.0, 40.0), (50.0, 100.0))
  expect tab.texts(css(".verdict p")) == [bold, empty]
  tab.type("Stripe spacing", "14")
  expect tab.texts(css(".slider b")) == ["2.4 mm", "1.4 mm"]
  expect tab.texts(css(".verdict p")) == [warning("2.8 mm"), empty]
}

test "the pad and the print dialog both pass a bold face, and both warn of a thin nose" {
  set_time_limit(120s)
  tab = open_empty_workshop()
  draw_line(tab, "first", (60.0, 60.0), (60.0, 60.0))
  draw_line(tab, "first", (50.0, 115.0), (120.0, 115.0))
  expect tab.texts(css(".verdict p")) == [bold, empty] and tab.count(css(".pad circle")) == 0
  tab.click("Print on film")
  expect tab.is_visible("Print the fans") and tab.count(css("dialog .alert")) == 0
  tab.click("Close")

  tab.type("Brush", "2")
  draw_line(tab, "first", (85.0, 75.0), (85.0, 95.0))
  expect tab.texts(css(".verdict p")) == [warning("1.6 mm"), empty]
  tab.click("Print on film")
  expect tab.texts(css("dialog .alert"))
    == ["Some of the first face is too fine for the stripes, and may be lost."]
}
