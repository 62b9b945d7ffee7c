// "Keep" and "Show it again", as a maker meets them. The pads count in cells of 0.4 mm.
import test_tabs { BrowserTab, css, in_row, open_tab, role }
import ./helpers/kept_detail {
  draw_whisker, expect_kept, open_ground, open_sample, open_with_kept_line, open_with_kept_whisker,
}
import ./helpers/print_dialog { download_small, print_warning, print_warnings }
import ./helpers/theater_page { settle, solve }
import ./helpers/workshop_page {
  bold_note, buttons, color_on_pad, draw_line, drawn_design, empty_note, kept_note, link, link_code,
  notes, reload, ring_count, warning,
}
import ./mend { mended }

with test_tabs

// The middle of each ring, as "x,y".
fn rings(tab: BrowserTab) -> List<Text> {
  List.filled_by(ring_count(tab), i => {
    ring = css(".pad circle:nth-of-type({i + 1})")
    "{tab.attribute(ring, "cx") else "none"},{tab.attribute(ring, "cy") else "none"}"
  })
}

// The fans' preview, in a line of pixels down across the whisker.
fn fans_across_whisker(tab: BrowserTab) -> List<Int> {
  settle()
  fans = role(:img, "The first face in the fans")
  scale = tab.bounding_box(fans).width / 680.0
  List.filled_by(24, i => Int(tab.color_at(fans, 340.0 * scale, F64(88 + i) * scale).a))
}

fn link_and_sheet(tab: BrowserTab) -> (Text, Text) {
  tab.click("Print on film")
  sheet = download_small(tab)
  tab.click("Close")
  (link(tab), sheet)
}

fn rub_out_whisker(tab: BrowserTab) {
  tab.click("Erase")
  tab.type("Brush", "10")
  draw_line(tab, "first", (70.0, 25.0), (100.0, 25.0))
  tab.click("Ink")
}

// A level line from one side of the pad's middle to the other.
fn draw_level(tab: BrowserTab, is_ink: Bool, brush: Int, y: F64, reach: F64) {
  tab.click(if is_ink { "Ink" } else { "Erase" })
  tab.type("Brush", "{brush}")
  draw_line(tab, "first", (85.0 - reach, y), (85.0 + reach, y))
}

fn is_red_along(tab: BrowserTab, y: F64) -> Bool {
  [56.0, 70.0, 85.0, 100.0, 113.0].all(x => color_on_pad(tab, "first", x, y) == "red")
}

// Keeping changes the warning, and nothing else.

test "Keep takes the rings and the red off the pad, and leaves the fans as they were" {
  set_time_limit(120s)
  tab = open_sample()
  expect notes(tab) == [bold_note, bold_note] and buttons(tab).is_empty()
  draw_whisker(tab)
  expect notes(tab) == [warning(), bold_note] and buttons(tab) == ["Thicken", "Keep"]
  expect color_on_pad(tab, "first", 85.0, 25.0) == "red" and ring_count(tab) == 5
  expect tab.count(css(".too-fine")) == 1
  fans = fans_across_whisker(tab)
  tab.click("Keep")
  expect_kept(tab)
  expect fans.has(0) and fans.has(255) and fans_across_whisker(tab) == fans
}

test "Show it again brings back the same rings for good, and Thicken then does as it did" {
  set_time_limit(120s)
  tab = open_sample()
  draw_whisker(tab)
  (before, face) = (rings(tab), drawn_design(tab).first)
  tab.click("Keep")
  tab.click("Show it again")
  expect rings(tab) == before and buttons(tab) == ["Thicken", "Keep"]
  reload(tab)
  expect rings(tab) == before and notes(tab) == [warning(), bold_note]
  tab.click("Thicken")
  expect drawn_design(tab).first == mended(face, 8) and notes(tab) == [bold_note, bold_note]
}

test "keeping changes neither the link nor the sheet, and is no step to undo" {
  set_time_limit(120s)
  tab = open_sample()
  draw_whisker(tab)
  before = link_and_sheet(tab)
  for button in ["Keep", "Show it again", "Keep"] {
    tab.click(button)
    expect link_and_sheet(tab) == before
  }

  expect tab.downloads().size == 4
  tab.click("Undo")
  expect notes(tab) == [bold_note, bold_note] and color_on_pad(tab, "first", 85.0, 25.0) == "paper"
  expect tab.is_disabled("Undo")
}

test "Print on film mentions just the faces that are ringed, at both sizes" {
  set_time_limit(120s)
  tab = open_sample()
  draw_whisker(tab)
  draw_whisker(tab, name: "second", y: 12.0)
  tab.click(in_row("The first face", "Keep"))
  expect notes(tab) == [kept_note, warning()] and color_on_pad(tab, "second", 85.0, 12.0) == "red"
  expect print_warnings(tab) == [print_warning("second")]
  tab.click("Keep")
  expect notes(tab) == [kept_note, kept_note] and print_warnings(tab).is_empty()
  draw_whisker(tab, y: 90.0)
  expect print_warnings(tab) == [print_warning("first")]
}

test "Print this pair warns of a kept line, in a friend's pair or the maker's own" {
  set_time_limit(120s)
  (tab, pair) = (open_with_kept_whisker(), each("A friend's pair", "Your pair"))
  if pair == "Your pair" {
    tab.click("Try it on the stage")
  } else {
    tab.visit("/#{link_code(tab)}")
  }

  expect tab.attribute(pair, "aria-pressed") == "true"
  solve(tab)
  expect print_warnings(tab, button: "Print this pair") == [print_warning("first")]
  tab.click("Make your own")
  expect_kept(tab)
}

// It's the detail that is kept, and only for the stripes that it was seen in.

test "a kept line outlasts a dot, Undo, Redo, a new pivot, the stage and a reload" {
  set_time_limit(120s)
  tab = open_with_kept_whisker()
  tab.type("Brush", "10")
  draw_line(tab, "first", (85.0, 75.0), (85.0, 75.0))
  expect_kept(tab)
  for (step, dot) in [("Undo", "paper"), ("Redo", "ink"), ("New pivot and angles", "ink")] {
    tab.click(step)
    expect_kept(tab)
    expect color_on_pad(tab, "first", 85.0, 75.0) == dot
  }

  tab.click("Try it on the stage")
  tab.click("Make your own")
  expect_kept(tab)
  reload(tab)
  expect_kept(tab)
}

test "fine detail that's drawn after Keep is ringed alone, and can be kept too" {
  set_time_limit(120s)
  tab = open_with_kept_whisker()
  draw_whisker(tab, y: 90.0)
  expect notes(tab) == [warning(), bold_note] and buttons(tab) == ["Thicken", "Keep"]
  expect [25.0, 90.0].map(y => color_on_pad(tab, "first", 85.0, y)) == ["ink", "red"]
  expect rings(tab) == ["69.5,89.5", "77.5,89.5", "85.5,89.5", "93.5,89.5", "100.5,90.5"]
  tab.click("Keep")
  expect_kept(tab)
  tab.click("Show it again")
  expect [25.0, 90.0].map(y => color_on_pad(tab, "first", 85.0, y)) == ["red", "red"]
}

test "a face whose kept line is rubbed out, or that is cleared, has its usual note" {
  set_time_limit(120s)
  tab = open_with_kept_whisker()
  if each(true, false) {
    rub_out_whisker(tab)
    expect notes(tab) == [bold_note, bold_note]
  } else {
    tab.click(in_row("The first face", "Clear"))
    expect notes(tab) == [empty_note, bold_note]
  }

  expect buttons(tab).is_empty()
}

test "wider stripes ring a kept line until they're set back" {
  set_time_limit(120s)
  tab = open_with_kept_whisker()
  for (spacing, color) in [("10", "red"), ("6", "ink"), ("8", "ink")] {
    tab.type("Stripe spacing", spacing)
    expect color_on_pad(tab, "first", 85.0, 25.0) == color
  }

  expect_kept(tab)
}

// A kept detail is ringed where it's narrowed.

test "a kept line or gap is ringed once it's narrowed, and Undo brings the wider one back kept" {
  set_time_limit(120s)
  is_ink = each(true, false)
  tab = open_ground(is_ink)
  draw_level(tab, is_ink, 3, 85.5, 30.0)
  tab.click("Keep")
  draw_level(tab, not is_ink, 10, 90.0, 40.0)
  expect notes(tab) == [warning(), bold_note] and is_red_along(tab, 84.0)
  tab.click("Undo")
  expect notes(tab) == [kept_note, bold_note] and ring_count(tab) == 0
  tab.click("Redo")
  expect notes(tab) == [warning(), bold_note] and is_red_along(tab, 84.0)
}

test "a line that was kept at wider stripes is ringed once it's a hairline, until it's kept again" {
  set_time_limit(120s)
  tab = open_ground(true)
  tab.type("Stripe spacing", "16")
  draw_level(tab, true, 6, 85.0, 30.0)
  tab.click(in_row("The first face", "Keep"))
  tab.type("Stripe spacing", "8")
  expect notes(tab) == [bold_note, bold_note]
  draw_level(tab, false, 10, 88.0, 40.0)
  expect notes(tab) == [warning(), bold_note] and ring_count(tab) == 8 and is_red_along(tab, 82.0)
  expect print_warnings(tab) == [print_warning("first")]
  reload(tab)
  expect notes(tab) == [warning(), bold_note] and ring_count(tab) == 8
  tab.click("Keep")
  expect notes(tab) == [kept_note, bold_note] and ring_count(tab) == 0
}

test "a bold line beside a kept one rings nothing, and shortening it rings no more than its end" {
  set_time_limit(120s)
  tab = open_ground(true)
  draw_level(tab, true, 3, 85.5, 30.0)
  tab.click("Keep")
  draw_level(tab, true, 10, 98.0, 30.0)
  expect notes(tab) == [kept_note, bold_note]
  tab.click("Erase")
  draw_line(tab, "first", (115.0, 85.5), (100.0, 85.5))
  expect color_on_pad(tab, "first", 97.0, 85.0) == "paper"
  for x in 55..=90 by 5 { expect color_on_pad(tab, "first", F64(x), 85.0) == "ink" }
}

// Undo and Redo bring a detail back kept.

test "a line that's drawn where a kept one was is ringed, and Undo brings the first back kept" {
  set_time_limit(120s)
  tab = open_with_kept_whisker()
  if each(true, false) {
    rub_out_whisker(tab)
  } else {
    tab.click(in_row("The first face", "Clear"))
  }

  draw_whisker(tab)
  expect notes(tab) == [warning(), bold_note] and ring_count(tab) == 5
  for _ in 0..2 { tab.click("Undo") }
  expect_kept(tab)
  for step in ["Undo", "Redo"] { tab.click(step) }
  expect_kept(tab)
  for _ in 0..2 { tab.click("Redo") }
  expect notes(tab) == [warning(), bold_note] and ring_count(tab) == 5
}

test "Undo and Redo take back neither Keep nor Show it again" {
  set_time_limit(120s)
  tab = open_sample()
  draw_whisker(tab)
  tab.click("New pivot and angles")
  for step in ["Keep", "Undo"] { tab.click(step) }
  expect_kept(tab)
  for step in ["Redo", "Show it again", "Undo"] { tab.click(step) }
  expect notes(tab) == [warning(), bold_note]
  for step in ["Keep", "Redo"] { tab.click(step) }
  expect_kept(tab)
}

// What is kept is saved beside the drawing.

test "two tabs share what is kept, and keeping in one leaves the other its Undo" {
  set_time_limit(120s)
  (tab, other) = (open_sample(), open_sample())
  draw_whisker(tab)
  other.click("Keep")
  expect_kept(tab)
  tab.click("New pivot and angles")
  expect_kept(other)
  other.click("Show it again")
  tab.click("Undo")
  expect notes(tab) == [warning(), bold_note] and notes(other) == [warning(), bold_note]
}

test "a drawing that was saved with nothing beside it opens with nothing kept" {
  set_time_limit(120s)
  tab = open_with_kept_whisker()
  (other, is_current) = (open_tab("/", browser: "restarted"), each(true, false))
  for key in tab.stored_keys(:unsent) {
    if is_current or key == "design" { other.store(:unsent, key, tab.stored(:unsent, key)) }
  }

  reload(other)
  expect notes(other) == [if is_current { kept_note } else { warning() }, bold_note]
}

test "keeps that can't be read only bring the rings back, and the line can be kept again" {
  set_time_limit(120s)
  tab = open_with_kept_line()
  drawn = drawn_design(tab).first
  tab.store(:unsent, "kept", "not what was saved")
  reload(tab)
  expect not tab.has_text(css("body"), "couldn't be read")
  expect drawn_design(tab).first == drawn and ring_count(tab) == 8
  tab.click("Keep")
  reload(tab)
  expect notes(tab)[0] == kept_note
}

test "a line can be kept when storage is full" {
  set_time_limit(120s)
  tab = open_sample()
  tab.set_storage_full(true)
  draw_whisker(tab)
  tab.click("Keep")
  draw_line(tab, "first", (50.0, 90.0), (50.0, 90.0))
  tab.click("Undo")
  expect_kept(tab)
}
