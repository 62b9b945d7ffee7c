// The examples in README.md, which have to run as they're shown there.
import test_tabs { BrowserTab, css, in_row }
import ./helpers/print_dialog { read_tag }
import ./helpers/theater_page { drag, flick, open_theater, settle, take_hold }
import ./helpers/workshop_page { bold_note, notes, open_workshop }

with test_tabs

test "README.md's example finds both of The Player's faces" {
  set_time_limit(120s)
  tab = open_theater()
  tab.click("Mark the pivot")
  drag(tab, (1380.0, 1080.0), (585.0, 1081.0))
  expect tab.texts(css(".cue h2")) == ["Find the angle"]
  tab.type("Angle", "-17")
  settle()
  expect tab.texts(css(".cue h2, #angle")) == ["Comedy", "17° left"]
  take_hold(tab, 800.0, 500.0)
  flick(tab, 800.0, 1200.0, 500.0)
  expect tab.texts(css(".cue h2, #angle")) == ["Tragedy", "14° right"]
}

fn press_each(tab: BrowserTab, keys: [(Str, Int)]) {
  for (key, times) in keys {
    for _ in 0..times { tab.press(key) }
  }
}

test "README.md's example draws a smile and a frown, and prints them" {
  set_time_limit(120s)
  tab = open_workshop()
  for (title, to_corner, to_middle) in [
    ("The first face", 10, "down"), ("The second face", 12, "up"),
  ] {
    tab.click(in_row(title, "Clear"))
    press_each(tab, [("tab", 3), ("left", 5), ("up", 5), ("space", 1)])
    press_each(tab, [("down", to_corner), ("space", 1), ("right", 5), (to_middle, 2), ("enter", 1)])
  }

  settle()
  expect notes(tab) == [bold_note, bold_note]
  expect tab.texts(css("figcaption", showing: "overlaid"))
    == ["The fans, overlaid at 15° left", "The fans, overlaid at 19° right"]
  tab.click("Print on film")
  expect read_tag(tab) == "A60A2D"
}
