// Helpers with which page tests draw.
import test_tabs { BrowserTab, css, in_row }
import ./theater_page { open_theater }

pub fn open_workshop() -> BrowserTab {
  tab = open_theater()
  tab.click("Make your own")
  tab
}

pub fn open_empty_workshop() -> BrowserTab {
  tab = open_workshop()
  tab.click(in_row("The first face", "Clear"))
  tab.click(in_row("The second face", "Clear"))
  tab
}

// Both faces are cleared, and Mirror is off.
pub fn open_unmirrored_workshop() -> BrowserTab {
  tab = open_empty_workshop()
  tab.click("Mirror")
  tab
}

// Turns millimeters from the pad's middle into cells from its corner.
pub fn from_middle(right: F64, down: F64) -> (F64, F64) { (85.0 + right / 0.4, 85.0 + down / 0.4) }

pub fn pad(name: Str) -> Text { css("#pad-{name}") }

// These all count in cells.
pub fn point_on_pad(tab: BrowserTab, name: Str, x: F64, y: F64) {
  scale = tab.bounding_box(pad(name)).width / 170.0
  tab.point_at(pad(name), x * scale, y * scale)
}

pub fn draw_line(tab: BrowserTab, name: Str, from: (F64, F64), to: (F64, F64)) {
  point_on_pad(tab, name, from.0, from.1)
  tab.pointer_down()
  point_on_pad(tab, name, to.0, to.1)
  tab.pointer_up()
}

pub fn color_on_pad(tab: BrowserTab, name: Str, x: F64, y: F64) -> Text {
  scale = tab.bounding_box(pad(name)).width / 170.0
  color = tab.color_at(pad(name), (x + 0.5) * scale, (y + 0.5) * scale)
  if color.r < 100 { "ink" } else if color.g < 100 { "red" } else { "paper" }
}
