import test_tabs { BrowserTab, css, in_row, open_blank_tab, open_tab }
import ./code { to_code }
import ./design { Design }
import ./face { Face }
import ./helpers/workshop_page {
  color_on_pad, draw_line, from_middle, open_empty_workshop, open_unmirrored_workshop,
  open_workshop, pad, point_on_pad, reload,
}

with test_tabs

test "the brush inks one pad, mirrors, and erases" {
  set_time_limit(120s)
  tab = open_empty_workshop()
  draw_line(tab, "second", (50.0, 40.0), (50.0, 100.0))
  expect [50.0, 57.0, 119.0].map(x => color_on_pad(tab, "second", x, 70.0))
    == ["ink", "paper", "ink"]
  expect color_on_pad(tab, "first", 50.0, 70.0) == "paper"
  tab.click("Mirror")
  tab.click("Erase")
  draw_line(tab, "second", (50.0, 70.0), (50.0, 70.0))
  expect [50.0, 119.0].map(x => color_on_pad(tab, "second", x, 70.0)) == ["paper", "ink"]
}

test "a stroke is one step to undo, and the drawing outlasts a reload" {
  set_time_limit(120s)
  tab = open_empty_workshop()
  draw_line(tab, "first", (50.0, 40.0), (50.0, 100.0))
  tab.press("ctrl+z")
  expect color_on_pad(tab, "first", 50.0, 40.0) == "paper"
  tab.click("Redo")
  reload(tab)
  expect color_on_pad(tab, "first", 50.0, 90.0) == "ink"
}

// The dot is 10 mm left of the middle, and the stroke runs down from 10 mm right of it.
fn dot_and_stroke(tab: BrowserTab) -> Text {
  places =
    [(-10.0, 0.0), (10.0, 0.0), (10.0, 10.0), (10.0, 18.0)].map(at => from_middle(at.0, at.1))
  places.map(((x, y)) => color_on_pad(tab, "first", x, y)).join(" ")
}

test "the Undo key takes back just a stroke that's under way, and does nothing on the stage" {
  set_time_limit(120s)
  tab = open_unmirrored_workshop()
  draw_line(tab, "first", from_middle(-10.0, 0.0), from_middle(-10.0, 0.0))
  saved = tab.stored(:unsent, "design")
  point_on_pad(tab, "first", 110.0, 85.0)
  tab.pointer_down()
  point_on_pad(tab, "first", 110.0, 110.0)
  expect dot_and_stroke(tab) == "ink ink ink paper"
  tab.press("ctrl+z")
  point_on_pad(tab, "first", 110.0, 130.0)
  tab.pointer_up()
  expect dot_and_stroke(tab) == "ink paper paper paper" and tab.stored(:unsent, "design") == saved

  tab.press("ctrl+z")
  expect dot_and_stroke(tab) == "paper paper paper paper"
  tab.press("ctrl+shift+z")
  expect dot_and_stroke(tab) == "ink paper paper paper"

  tab.click("Find the faces")
  tab.press("ctrl+z")
  tab.click("Make your own")
  expect dot_and_stroke(tab) == "ink paper paper paper"
}

// Of a browser's areas, only :unsent is sure to be on the disk when it's killed.
test "the drawing outlasts a browser that is killed" {
  set_time_limit(120s)
  tab = open_empty_workshop()
  draw_line(tab, "first", (50.0, 40.0), (50.0, 100.0))
  restarted = open_tab("/", browser: "restarted")
  for key in tab.stored_keys(:unsent) { restarted.store(:unsent, key, tab.stored(:unsent, key)) }
  reload(restarted)
  expect color_on_pad(restarted, "first", 50.0, 45.0) == "ink"
}

test "a drawing that an earlier version saved can be carried on" {
  set_time_limit(120s)
  earlier = Design { first: Face.inked_where((x, _) => x < 85), second: Face.blank(), seed: 1 }
  tab = open_blank_tab()
  tab.store(:local, "design", "\"{to_code(earlier)}\"")
  tab.visit("/")
  tab.click("Make your own")
  tab.click(in_row("The first face", "Invert"))
  tab.click("Undo")
  expect [50.0, 120.0].map(x => color_on_pad(tab, "first", x, 45.0)) == ["ink", "paper"]
  tab.click("Redo")
  reload(tab)
  expect [50.0, 120.0].map(x => color_on_pad(tab, "first", x, 45.0)) == ["paper", "ink"]
}

test "a saved drawing that can't be read is put aside, and the maker is told" {
  set_time_limit(120s)
  (tab, saved) = (open_workshop(), `"2.8.55.from.tomorrow"`)
  tab.store(:unsent, "design", saved)
  reload(tab)
  is_told = tab.count(css(".alert"), showing: "couldn't be read") == 1
  tab.click(in_row("The first face", "Clear"))
  expect tab.stored(:unsent, "design.unread") == saved
  expect is_told and tab.count(css(".alert")) == 0
}

test "a stroke that is interrupted leaves no mark" {
  set_time_limit(120s)
  tab = open_empty_workshop()
  tab.finger_down(pad("first"), 140.0, 140.0)
  expect color_on_pad(tab, "first", 85.0, 85.0) == "ink"
  tab.cancel_touch()
  expect color_on_pad(tab, "first", 85.0, 85.0) == "paper"

  point_on_pad(tab, "first", 85.0, 85.0)
  tab.pointer_down()
  tab.press_in("Make your own", "left")
  tab.pointer_up()
  tab.click("Make your own")
  point_on_pad(tab, "first", 85.0, 20.0)
  expect color_on_pad(tab, "first", 85.0, 50.0) == "paper"
}

// A menu or another window can take the button's release, and the pad then only loses the pointer.
test "a stroke whose end is never heard is kept, and goes no further" {
  set_time_limit(120s)
  tab = open_empty_workshop()
  point_on_pad(tab, "first", 50.0, 40.0)
  tab.pointer_down()
  point_on_pad(tab, "first", 50.0, 60.0)
  tab.fire_event(pad("first"), "lostpointercapture")
  point_on_pad(tab, "first", 50.0, 100.0)
  expect [50.0, 90.0].map(y => color_on_pad(tab, "first", 50.0, y)) == ["ink", "paper"]
  tab.pointer_up()
  draw_line(tab, "first", (85.0, 130.0), (85.0, 130.0))
  expect color_on_pad(tab, "first", 50.0, 50.0) == "ink"
}

test "a mask is carved with the eraser, and can be inverted" {
  set_time_limit(120s)
  tab = open_workshop()
  tab.click(in_row("The first face", "Carve a mask"))
  draw_line(tab, "first", (60.0, 60.0), (60.0, 60.0))
  expect [60.0, 85.0].map(x => color_on_pad(tab, "first", x, 60.0)) == ["paper", "ink"]
  tab.click(in_row("The first face", "Invert"))
  expect [60.0, 85.0].map(x => color_on_pad(tab, "first", x, 60.0)) == ["ink", "paper"]
}

test "Undo can't erase what another tab drew" {
  set_time_limit(120s)
  tab = open_empty_workshop()
  other = open_workshop()
  draw_line(other, "first", (85.0, 85.0), (85.0, 85.0))
  expect color_on_pad(tab, "first", 85.0, 85.0) == "ink" and tab.is_disabled("Undo")
}

test "a maker can go on drawing when storage is full" {
  set_time_limit(120s)
  tab = open_empty_workshop()
  tab.set_storage_full(true)
  draw_line(tab, "first", (50.0, 40.0), (50.0, 100.0))
  expect color_on_pad(tab, "first", 50.0, 70.0) == "ink"
}
