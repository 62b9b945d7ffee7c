// Helpers with which page tests draw, and read back the drawing and what is said of it.
import test_tabs { BrowserTab, css, in_row }
import ../code { from_code }
import ../design { Design }
import ./theater_page { open_theater }

pub fn open_workshop() -> BrowserTab {
  tab = open_theater()
  tab.click("Make your own")
  tab
}

pub fn open_empty_workshop() -> BrowserTab {
  tab = open_workshop()
  tab.click(in_row("The first face", "Clear"))
  tab.click(in_row("The second face", "Clear"))
  tab
}

// Both faces are cleared, and Mirror is off.
pub fn open_unmirrored_workshop() -> BrowserTab {
  tab = open_empty_workshop()
  tab.click("Mirror")
  tab
}

// Turns millimeters from the pad's middle into cells from its corner.
pub fn from_middle(right: F64, down: F64) -> (F64, F64) { (85.0 + right / 0.4, 85.0 + down / 0.4) }

pub fn pad(name: Str) -> Text { css("#pad-{name}") }

// These all count in cells.
pub fn point_on_pad(tab: BrowserTab, name: Str, x: F64, y: F64) {
  scale = tab.bounding_box(pad(name)).width / 170.0
  tab.point_at(pad(name), x * scale, y * scale)
}

pub fn draw_line(tab: BrowserTab, name: Str, from: (F64, F64), to: (F64, F64)) {
  point_on_pad(tab, name, from.0, from.1)
  tab.pointer_down()
  point_on_pad(tab, name, to.0, to.1)
  tab.pointer_up()
}

pub fn color_on_pad(tab: BrowserTab, name: Str, x: F64, y: F64) -> Text {
  scale = tab.bounding_box(pad(name)).width / 170.0
  color = tab.color_at(pad(name), (x + 0.5) * scale, (y + 0.5) * scale)
  if color.r < 100 { "ink" } else if color.g < 100 { "red" } else { "paper" }
}

pub fn reload(tab: BrowserTab) {
  tab.reload()
  tab.click("Make your own")
}

pub fn link(tab: BrowserTab) -> Text {
  tab.set_clipboard("")
  tab.click("Copy a link for a friend")
  tab.copied() else panic("a link was copied")
}

pub fn link_code(tab: BrowserTab) -> Text { link(tab).cut('#').1 else panic("a link has a code") }

// A link holds every cell of the design.
pub fn drawn_design(tab: BrowserTab) -> Design {
  from_code(link_code(tab)) else panic("a link has a design")
}

pub const bold_note = "Every detail is bold enough for these stripes."
pub const kept_note = "Fine detail kept."
pub const empty_note = "There's nothing to hide yet. Two eyes and a mouth will do."

pub fn warning(width: Str = "1.6 mm") -> Text {
  "The parts ringed in red are under {width} wide, which is too fine for these stripes."
}

pub fn notes(tab: BrowserTab) -> List<Text> { tab.texts(css(".verdict p")) }

pub fn buttons(tab: BrowserTab) -> List<Text> { tab.texts(css(".verdict button")) }

pub fn ring_count(tab: BrowserTab) -> Int { tab.count(css(".pad circle")) }
