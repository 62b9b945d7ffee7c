// Helpers with which page tests draw fine detail and keep it. The pads count in cells of 0.4 mm.
import test_tabs { BrowserTab, css, in_row }
import ./workshop_page {
  bold_note, buttons, color_on_pad, draw_line, from_middle, kept_note, notes,
  open_unmirrored_workshop, open_workshop, ring_count,
}

// The sample drawing, with Mirror off.
pub fn open_sample() -> BrowserTab {
  tab = open_workshop()
  tab.click("Mirror")
  tab
}

// It's level, centered and 12 mm long, from the 0.8 mm brush.
pub fn draw_whisker(tab: BrowserTab, name: Str = "first", y: F64 = 25.0) {
  tab.type("Brush", "2")
  draw_line(tab, name, (70.0, y), (100.0, y))
}

pub fn open_with_kept_whisker() -> BrowserTab {
  tab = open_sample()
  draw_whisker(tab)
  tab.click("Keep")
  tab
}

// The whisker is there and kept, and nothing is ringed.
pub fn expect_kept(tab: BrowserTab) {
  expect notes(tab) == [kept_note, bold_note] and buttons(tab) == ["Show it again"]
  expect ring_count(tab) == 0 and tab.count(css(".too-fine")) == 0
  expect color_on_pad(tab, "first", 85.0, 25.0) == "ink"
}

// It's level, centered and 24 mm long, from the 0.8 mm brush, and both faces are otherwise blank.
pub fn open_with_kept_line() -> BrowserTab {
  tab = open_unmirrored_workshop()
  tab.type("Brush", "2")
  draw_line(tab, "first", from_middle(-12.0, 0.0), from_middle(12.0, 0.0))
  tab.click("Keep")
  tab
}

// The first face is cleared, or else a blank mask, in which case the brush erases.
pub fn open_ground(is_ink: Bool) -> BrowserTab {
  tab = open_sample()
  tab.click(in_row("The first face", if is_ink { "Clear" } else { "Carve a mask" }))
  tab
}
