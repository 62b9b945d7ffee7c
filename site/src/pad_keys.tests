import test_tabs { in_row }
import ./making { color_on_pad, open_empty_workshop }

with test_tabs

test "Tab reaches a pad, and the space bar makes a mark on it" {
  set_time_limit(120s)
  tab = open_empty_workshop()
  tab.press_in(in_row("The first face", "Carve a mask"), "tab")
  tab.press("space")
  expect ["first", "second"].map(name => color_on_pad(tab, name, 85.0, 85.0)) == ["ink", "paper"]
}
