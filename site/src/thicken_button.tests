// "Thicken", as a maker meets it. mend.tests tries its rules on many more drawings, without a page.
import test_tabs { BrowserTab, css, in_row }
import ./face { cell_count }
import ./helpers/kept_detail {
  draw_whisker, expect_kept, open_ground, open_with_kept_line, open_with_kept_whisker,
}
import ./helpers/print_dialog { draft_tag, print_warning, print_warnings }
import ./helpers/workshop_page {
  bold_note, buttons, color_on_pad, draw_line, drawn_design, empty_note, from_middle, kept_note,
  notes, open_empty_workshop, open_unmirrored_workshop, open_workshop, ring_count,
}

with test_tabs

// Counts the cells of ink down the middle of the first face.
fn depth_at_middle(tab: BrowserTab) -> Int {
  face = drawn_design(tab).first
  List.filled_by(170, y => face.is_ink(85, y)).count(it => it)
}

test "a thin smile that's carved in a mask is still open from tip to tip once it's thickened" {
  set_time_limit(120s)
  tab = open_empty_workshop()
  tab.click(in_row("The first face", "Carve a mask"))
  tab.type("Brush", "2")
  draw_line(tab, "first", (85.0, 110.0), (115.0, 105.0))
  tab.click("Thicken")
  expect notes(tab) == [bold_note, empty_note]
  for i in -10..10 {
    aside = 3.0 * F64(i)
    expect color_on_pad(tab, "first", 85.0 + aside, (109.5 - aside.abs() / 6.0).round()) == "paper"
  }
}

// A tag stands for every cell of both faces, so these two pin all that Thicken does to them.
test "Thicken gives the sample the very same cells at the widest stripes" {
  set_time_limit(120s)
  tab = open_workshop()
  expect draft_tag(tab, "Small") == "31D2FF"
  tab.type("Stripe spacing", "16")
  for title in ["The first face", "The second face"] { tab.click(in_row(title, "Thicken")) }
  expect notes(tab) == [bold_note, bold_note]
  expect draft_tag(tab, "Small") == "029D5B" and draft_tag(tab, "Large") == "2E9FC4"
}

test "Thicken gives a V with a line across it the very same cells" {
  set_time_limit(120s)
  tab = open_unmirrored_workshop()
  tab.type("Brush", "2")
  draw_line(tab, "first", from_middle(-14.1, -9.9), from_middle(0.1, 6.1))
  draw_line(tab, "first", from_middle(0.1, 6.1), from_middle(13.1, -11.1))
  tab.type("Brush", "3")
  draw_line(tab, "first", from_middle(-16.1, 0.1), from_middle(16.1, 2.3))
  expect ring_count(tab) == 23 and draft_tag(tab, "Small") == "AB8F63"
  tab.click("Thicken")
  expect ring_count(tab) == 0 and draft_tag(tab, "Small") == "2367D0"
}

test "Thicken mends a later line, and leaves a kept one thin and kept" {
  set_time_limit(120s)
  tab = open_with_kept_whisker()
  draw_whisker(tab, y: 90.0)
  tab.click("Thicken")
  expect_kept(tab)
  face = drawn_design(tab).first
  depths = [20, 85].map(top => List.filled_by(10, i => face.is_ink(85, top + i)).count(it => it))
  expect depths == [2, 4]
}

test "Thicken takes nothing from kept whiskers, and leaves a ring that it can't clear without that" {
  set_time_limit(480s)
  (spacing, column, is_cleared) = each((8, 97, true), (8, 115, true), (16, 105, false))
  tab = open_ground(true)
  tab.click(in_row("The second face", "Clear"))
  tab.type("Stripe spacing", "{spacing}")
  tab.click("Mirror")
  tab.type("Brush", "20")
  draw_line(tab, "first", (85.0, 85.0), (85.0, 85.0))
  tab.type("Brush", "3")
  for tilt in [-1.0, 0.0, 1.0] {
    draw_line(tab, "first", (92.5, 85.5 + 5.0 * tilt), (140.0, 85.5 + 15.0 * tilt))
  }

  tab.click("Keep")
  tab.click("Mirror")
  drawn = drawn_design(tab).first
  tab.type("Brush", "2")
  draw_line(tab, "first", (F64(column), 55.0), (F64(column), 115.0))
  tab.click("Thicken")
  after = drawn_design(tab).first
  expect every i in 0..cell_count { after.cells[i] or not drawn.cells[i] }
  expect List.filled_by(20, i => after.is_ink(column - 10 + i, 57)).count(it => it) == spacing / 2
  expect buttons(tab) == (if is_cleared { ["Show it again"] } else { ["Thicken", "Keep"] })
  expect print_warnings(tab) == (if is_cleared { [] } else { [print_warning("first")] })
}

test "Thicken widens a kept line that wider stripes have ringed, and Undo brings it back kept" {
  set_time_limit(120s)
  tab = open_with_kept_line()
  tab.type("Stripe spacing", "12")
  expect ring_count(tab) == 8
  tab.click("Thicken")
  expect depth_at_middle(tab) == 6 and notes(tab)[0] == bold_note
  tab.click("Undo")
  expect depth_at_middle(tab) == 2 and ring_count(tab) == 8
  tab.click("Undo")
  expect tab.texts(css(".slider b"))[1] == "0.8 mm" and notes(tab)[0] == kept_note
}
