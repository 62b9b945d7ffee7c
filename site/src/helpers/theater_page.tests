// Helpers with which page tests look at the stage and play on it.
import test_tabs { BrowserTab, css, open_tab, wait }

pub fn open_theater(address: Str = "/") -> BrowserTab {
  tab = open_tab(address)
  tab.set_frame_rate(2)
  settle()
  tab
}

pub fn settle() { wait(3s) }

// Says whether a canvas is "dark", "striped" or "clear" around one of its own pixels, from a short
// line of samples that crosses several stripes.
pub fn tone_of(tab: BrowserTab, canvas: Str, x: F64, y: F64) -> Text {
  width = tab.attribute(canvas, "width")?.to_float() else panic("a canvas has a width")
  scale = tab.bounding_box(canvas).width / width
  var dark = 0
  for i in -6..6 {
    opacity = tab.color_at(canvas, (x + F64(i)) * scale, (y + 2.0 * F64(i)) * scale).a
    expect opacity == 0 or opacity == 255
    if opacity == 255 { dark += 1 }
  }

  if dark >= 11 { "dark" } else if dark == 0 { "clear" } else { "striped" }
}

pub fn tone_at(tab: BrowserTab, x: F64, y: F64) -> Text {
  tone_of(tab, css(".screen canvas"), x, y)
}

// The tone at a cell of a face, counted from the pad's middle, once the pair is at center stage.
pub fn tone_on_face(tab: BrowserTab, x: F64, y: F64) -> Text {
  tone_at(tab, 1000.0 + 4.0 * x, 460.0 + 4.0 * y)
}

pub fn screen() -> Text { css(".screen > svg") }

pub fn take_hold(tab: BrowserTab, x: F64, y: F64) {
  tab.point_at(screen(), x, y)
  tab.pointer_down()
}

// Drags, and pauses before letting go so that it isn't a flick.
pub fn drag(tab: BrowserTab, from: (F64, F64), to: (F64, F64)) {
  take_hold(tab, from.0, from.1)
  tab.point_at(screen(), to.0, to.1)
  wait(1s)
  tab.pointer_up()
  settle()
}

// Moves a hand that has taken hold along a level line, and lets go while it's still moving.
pub fn flick(tab: BrowserTab, from: F64, to: F64, y: F64, moves: Int = 5, pause: Duration = 20ms) {
  for i in 1..=moves {
    wait(pause)
    tab.point_at(screen(), from + (to - from) * F64(i) / F64(moves), y)
  }

  tab.pointer_up()
  settle()
}

pub fn pin_by_hints(tab: BrowserTab) {
  for offer in ["Mark the pivot", "Pin it for me"] { tab.click(offer) }
}

pub fn find_a_face(tab: BrowserTab) {
  tab.click("Find a face for me")
  settle()
}

// Finds both faces by the hints. Until it has, the pair mustn't be offered for printing.
pub fn solve(tab: BrowserTab) {
  pin_by_hints(tab)
  for _ in 0..2 {
    expect not tab.is_visible("Print this pair")
    find_a_face(tab)
  }
}
