import test_tabs { BrowserTab, css, wait }
import ./helpers/theater_page {
  drag, find_a_face, flick, open_theater, pin_by_hints, screen, settle, solve, take_hold,
}

with test_tabs

fn readings(tab: BrowserTab) -> List<Text> { tab.texts(css(".cue h2, #warmth, #angle")) }

fn finds(tab: BrowserTab) -> List<Text> { tab.texts(css(".finds li")) }

fn open_pinned() -> BrowserTab {
  tab = open_theater()
  pin_by_hints(tab)
  settle()
  tab
}

test "help leads through the whole game, and each face's alignment is recorded" {
  set_time_limit(120s)
  tab = open_pinned()
  expect readings(tab) == ["Find the angle", "Cool", "34° left"]
  find_a_face(tab)
  expect readings(tab) == ["Comedy", "There!", "17° left"]
  expect tab.has_text(css(".cue"), "Flick the red fan right.")
  expect finds(tab) == ["Comedy, 17° left Pin 3.3 mm left, 1.1 mm down", "Still hidden"]
  find_a_face(tab)
  expect finds(tab)[1] == "Tragedy, 14° right Pin 3.3 mm left, 1.1 mm down"

  tab.click("Next pair")
  expect tab.attribute("The Fox", "aria-pressed") == "true"
  expect finds(tab) == ["Still hidden", "Still hidden"]
  tab.click("The Player (solved)")
  tab.click(css(".finds button", showing: "Tragedy"))
  settle()
  expect readings(tab) == ["Tragedy", "There!", "14° right"]

  tab.click("Start over")
  settle()
  expect readings(tab) == ["Find the pivot", "Cold", "34° left"]
  expect finds(tab) == ["Still hidden", "Still hidden"]
}

test "the pair after the last is the first" {
  set_time_limit(120s)
  tab = open_theater()
  tab.click("The Fool")
  solve(tab)
  tab.click("Next pair")
  expect tab.attribute("The Player", "aria-pressed") == "true"
  expect readings(tab)[0] == "Find the pivot" and tab.is_visible("The Fool (solved)")
}

test "a face isn't found while one fan is lifted, and is once it's put back" {
  set_time_limit(120s)
  tab = open_pinned()
  tab.click("Green only")
  tab.type("Angle", "-17")
  settle()
  expect readings(tab)[0] == "Only stripes" and finds(tab) == ["Still hidden", "Still hidden"]
  tab.click("Both")
  expect readings(tab)[0] == "Comedy"
  expect finds(tab) == ["Comedy, 17° left Pin 3.3 mm left, 1.1 mm down", "Still hidden"]
}

test "the right angle finds nothing until the pin is on the marked pivot" {
  set_time_limit(120s)
  tab = open_theater()
  tab.type("Angle", "14")
  drag(tab, (1380.0, 1080.0), (620.0, 1080.0))
  expect readings(tab) == ["Find the pivot", "Hot", "14° right"]
  tab.click("Mark the pivot")
  expect tab.attribute(css(".pivot-mark"), "cx")?.to_float()?.round() == 585.0
  expect tab.attribute(css(".pivot-mark"), "cy")?.to_float()?.round() == 1081.0
  drag(tab, (620.0, 1080.0), (585.0, 1081.0))
  expect readings(tab)[0] == "Tragedy"
}

test "the gauge points to the face that is still hidden" {
  set_time_limit(120s)
  tab = open_pinned()
  tab.type("Angle", "-15")
  expect readings(tab)[1] == "Hot"
  tab.type("Angle", "-17")
  settle()
  tab.type("Angle", "-15")
  expect readings(tab)[1] == "Cold"
}

test "a flick of any length, anywhere on the leaf, goes from each face to the other" {
  set_time_limit(120s)
  (tab, y) = (open_pinned(), each(200.0, 500.0, 800.0))
  find_a_face(tab)
  for length in [200.0, 400.0, 700.0, 1100.0] {
    take_hold(tab, 800.0, y)
    flick(tab, 800.0, 800.0 + length, y)
    expect readings(tab)[0] == "Tragedy"
    take_hold(tab, 1200.0, y)
    flick(tab, 1200.0, 1200.0 - length, y)
    expect readings(tab)[0] == "Comedy"
  }
}

test "a face that a slow drag has left behind doesn't catch the flick that ends it" {
  set_time_limit(120s)
  tab = open_pinned()
  take_hold(tab, 700.0, 390.0)
  tab.point_at(screen(), 1000.0, 390.0)
  expect readings(tab)[2] == "10.8° left"
  wait(1s)
  flick(tab, 1000.0, 1500.0, 390.0)
  expect readings(tab)[0] == "Tragedy"
}

test "a hand that draws back first still flicks from one face to the other" {
  set_time_limit(120s)
  tab = open_pinned()
  find_a_face(tab)
  take_hold(tab, 800.0, 390.0)
  tab.point_at(screen(), 750.0, 390.0)
  wait(1s)
  flick(tab, 750.0, 1000.0, 390.0)
  expect readings(tab)[0] == "Tragedy"
}

test "a second finger is ignored, and an interrupted touch lets go" {
  set_time_limit(120s)
  tab = open_pinned()
  tab.finger_down(screen(), 1000.0, 390.0)
  tab.finger_down(screen(), 300.0, 900.0, finger: 2)
  tab.finger_move(screen(), 600.0, 300.0, finger: 2)
  tab.finger_up(finger: 2)
  expect readings(tab)[2] == "34° left"
  tab.finger_move(screen(), 1214.0, 390.0)
  tab.cancel_touch()
  settle()
  expect readings(tab)[0] == "Comedy"
  drag(tab, (1000.0, 390.0), (1420.0, 390.0))
  expect readings(tab)[0] == "Tragedy"
}

test "a drag whose end is never heard lets go of the fan" {
  set_time_limit(120s)
  tab = open_pinned()
  take_hold(tab, 1000.0, 390.0)
  tab.point_at(screen(), 1214.0, 390.0)
  tab.fire_event(screen(), "lostpointercapture")
  tab.point_at(screen(), 1400.0, 390.0)
  expect readings(tab)[2] == "17° left"
}

test "starting over in the middle of a drag ends the drag" {
  set_time_limit(120s)
  tab = open_pinned()
  take_hold(tab, 1000.0, 390.0)
  tab.press_in("Start over", "enter")
  tab.point_at(screen(), 1214.0, 390.0)
  tab.pointer_up()
  expect readings(tab) == ["Find the pivot", "Cold", "34° left"]
}
