import test_tabs { BrowserTab, css, role }
import ./helpers/theater_page {
  drag, flick, open_theater, pin_by_hints, settle, take_hold, tone_at, tone_on_face,
}

with test_tabs

test "the page opens on two striped fans" {
  set_time_limit(120s)
  tab = open_theater()
  expect tone_at(tab, 300.0, 400.0) == "striped" and tone_at(tab, 1700.0, 400.0) == "striped"
  expect tone_at(tab, 100.0, 1000.0) == "clear"
}

test "another pair can be chosen, even twice" {
  set_time_limit(120s)
  tab = open_theater()
  tab.click("The Fox")
  tab.click("The Fox")
  settle()
  expect tab.attribute("The Fox", "aria-pressed") == "true"
  expect tone_at(tab, 300.0, 400.0) == "striped"
}

// The Player's pivot is at (-33, 11) on the back fan, which begins at (585, 1081) on the stage. The
// front fan's pin begins at (1380, 1080), and the turn at -34. Comedy is at -17, and Tragedy at 14.
fn pin_the_player(tab: BrowserTab) { drag(tab, (1500.0, 600.0), (712.0, 606.0)) }

// Reads the pixels of the forehead, the mouth, the lower lip and a cheek.
fn face_seen(tab: BrowserTab) -> Text {
  spots = [(0.0, -50.0), (10.0, 38.0), (0.0, 58.0), (-52.0, 0.0)]
  match spots.map(spot => tone_on_face(tab, spot.0, spot.1)).join(" ") {
    "dark striped striped dark" => "Comedy"
    "dark striped dark dark" => "Tragedy"
    else => "nothing"
  }
}

test "slide to the pivot, turn to one face, and flick to the other" {
  set_time_limit(120s)
  tab = open_theater()
  pin_the_player(tab)
  expect face_seen(tab) == "nothing"
  drag(tab, (1000.0, 390.0), (1200.0, 390.0))
  expect face_seen(tab) == "Comedy"

  // The hand itself goes only 10 of the 31 degrees.
  take_hold(tab, 1000.0, 390.0)
  flick(tab, 1000.0, 1120.0, 390.0, moves: 3, pause: 16ms)
  expect face_seen(tab) == "Tragedy"
}

test "a long flick from one face stops at the other" {
  set_time_limit(120s)
  tab = open_theater()
  pin_the_player(tab)
  drag(tab, (1000.0, 390.0), (1200.0, 390.0))

  // The hand itself goes 39 degrees, which is 8 past Tragedy.
  take_hold(tab, 800.0, 490.0)
  flick(tab, 800.0, 1220.0, 490.0, moves: 7, pause: 16ms)
  expect face_seen(tab) == "Tragedy"
}

test "pulling the pin a little way out loses the face" {
  set_time_limit(120s)
  tab = open_theater()
  pin_the_player(tab)
  drag(tab, (1000.0, 390.0), (1200.0, 390.0))
  drag(tab, (1000.0, 1090.0), (1030.0, 1090.0))
  expect face_seen(tab) == "nothing"
  drag(tab, (1000.0, 600.0), (975.0, 600.0))
  expect face_seen(tab) == "Comedy"
}

test "the back fan slides too" {
  set_time_limit(120s)
  tab = open_theater()
  drag(tab, (300.0, 400.0), (700.0, 400.0))
  expect tone_at(tab, 300.0, 400.0) == "clear" and tone_at(tab, 1700.0, 400.0) == "striped"
}

test "the face is in neither fan alone" {
  set_time_limit(120s)
  tab = open_theater()
  pin_the_player(tab)
  tab.type("Angle", "14")
  settle()

  // After the mask's forehead come the two wings, where the fans don't overlap.
  spots = [(1000.0, 260.0), (370.0, 500.0), (1800.0, 680.0)]
  for (choice, tones) in [
    ("Green only", "striped striped clear"),
    ("Red only", "striped clear striped"),
    ("Both", "dark striped striped"),
  ] {
    tab.click(choice)
    expect tab.is_visible("Only stripes") == (choice != "Both")
    expect spots.map(at => tone_at(tab, at.0, at.1)).join(" ") == tones
    expect tab.is_visible(role(:img, "The stripes form a mask: Tragedy")) == (choice == "Both")
  }
}

// Whether each of 150 pixels is dark, on a slanted line through the mask and out onto both wings.
fn pixels_across(tab: BrowserTab) -> List<Bool> {
  canvas = css(".screen canvas")
  scale = tab.bounding_box(canvas).width / 2000.0
  List.filled_by(150, i => {
    (x, y) = (330.5 + 10.0 * F64(i), 370.5 + 2.0 * F64(i))
    tab.color_at(canvas, x * scale, y * scale).a > 0
  })
}

test "a pixel of the stage is dark exactly when it's dark with one fan or the other alone" {
  set_time_limit(120s)
  tab = open_theater()
  pin_the_player(tab)
  tab.type("Angle", each("14", "3"))
  settle()
  both = pixels_across(tab)
  tab.click("Green only")
  green = pixels_across(tab)
  tab.click("Red only")
  red = pixels_across(tab)
  expect both == List.filled_by(150, i => green[i] or red[i])
  expect both != green and both != red and both.has(false)
}

test "the game can be played by keyboard" {
  set_time_limit(120s)
  tab = open_theater()
  tab.focus(css(".proscenium"))
  for _ in 0..10 { tab.press("shift+right") }
  for _ in 0..49 { tab.press("left") }
  for _ in 0..7 { tab.press("right") }
  settle()
  expect face_seen(tab) == "Comedy"
  tab.press("up")
  expect tab.is_visible("Find the pivot")
}

test "with reduced motion, each move is made at once" {
  set_time_limit(120s)
  tab = open_theater()
  tab.set_reduced_motion(true)
  pin_by_hints(tab)
  tab.click("Find a face for me")
  expect tab.is_visible(role(:img, "The stripes form a mask: Comedy"))
}
