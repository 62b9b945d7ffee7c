import random
import test_tabs { BrowserTab, in_row }
import ./face { Face }
import ./geometry { point }
import ./helpers/workshop_page { color_on_pad, draw_line, drawn_design, open_empty_workshop }

with test_tabs

test "Tab reaches a pad, and the space bar makes a mark on it" {
  set_time_limit(120s)
  tab = open_empty_workshop()
  tab.press_in(in_row("The first face", "Carve a mask"), "tab")
  tab.press("space")
  expect ["first", "second"].map(name => color_on_pad(tab, name, 85.0, 85.0)) == ["ink", "paper"]
}

// An arrow goes five cells, or one with Shift.
fn move_by(tab: BrowserTab, cells: Int, back: Str, forward: Str) {
  key = if cells < 0 { back } else { forward }
  for _ in 0..cells.abs() / 5 { tab.press(key) }
  for _ in 0..cells.abs() % 5 { tab.press("shift+{key}") }
}

test "the keys draw the very strokes that a mouse does, with any brush, each as a step to undo" {
  set_time_limit(120s)
  (is_ink, is_mirrored, seed) = each((true, true, 1), (true, false, 2), (false, true, 3))
  var rng = random.new(seed), face = if is_ink { Face.blank() } else { Face.blank().inverted() }
  (tab, width) = (open_empty_workshop(), rng.between(2, 30))
  tab.type("Brush", "{width}")
  if not is_mirrored { tab.click("Mirror") }
  if not is_ink {
    tab.click(in_row("The second face", "Invert"))
    tab.click("Erase")
  }

  tab.press_in(in_row("The second face", "Carve a mask"), "tab")
  var x = 85, y = 85, before = copy face
  for key in ["space", "enter", "enter", "space"] {
    (across, down) = (rng.between(35, 135) - x, rng.between(35, 135) - y)
    move_by(tab, across, "left", "right")
    move_by(tab, down, "up", "down")
    tab.press(key)

    to = point(F64(x + across), F64(y + down))
    from = if key == "space" { to } else { point(F64(x), F64(y)) }
    before = face
    face.stroke(from, to, F64(width), is_ink)
    if is_mirrored {
      face.stroke(point(170.0 - from.x, from.y), point(170.0 - to.x, to.y), F64(width), is_ink)
    }

    x += across
    y += down
  }

  expect drawn_design(tab).second == face and face != before
  tab.press("ctrl+z")
  expect drawn_design(tab).second == before
}

test "someone who draws with a mouse makes no mark by pressing the space bar" {
  set_time_limit(120s)
  tab = open_empty_workshop()
  draw_line(tab, "first", (50.0, 40.0), (50.0, 60.0))
  tab.press("space")
  expect color_on_pad(tab, "first", 85.0, 85.0) == "paper"
}
