// The sheet, from the maker's side: it's cut, pinned and turned by nothing but its own marks.
import ./design { Design }
import ./geometry { Point, point, polar }
import ./judging { checkered, tones_of }
import ./masks { sample_design }
import ./outlines { outlines_of }
import ./plotting { Line, Printout, Ring, printed }
import ./secret { Expression }

// One of the two pieces that the sheet is cut into. Lengths are in millimeters.
type Piece { pin: Point, rings: List<Ring>, rim_marks: List<Line> }

fn middle(line: Line) -> Point { line.from.toward(line.to, 0.5) }

fn cut_out(page: Printout, top: F64, bottom: F64) -> Piece {
  lines = page.lines.filter(line => not line.is_dashed and top < middle(line).y < bottom)
  for end in lines.map(line => line.from) + lines.map(line => line.to) {
    expect 0.0 < end.x < page.size.x and top < end.y < bottom
  }

  // The rings all have to circle the spot, or the pin's place is in doubt.
  rings = page.rings.filter(ring => top < ring.middle.y < bottom)
  [spot] = rings.filter(ring => ring.inner == 0.0) else panic("there is one spot to pierce")
  pin = spot.middle
  expect rings.all(ring => ring.middle == pin and (ring == spot or ring.inner > 2.0 * spot.outer))
  expect rings.all(ring => top < pin.y - ring.outer and pin.y + ring.outer < bottom)

  // A rim mark points at the pin, and isn't lost among the stripes.
  for mark in lines {
    expect mark.from.minus(pin).angle().is_near(mark.to.minus(pin).angle(), 0.01)
    expect every i in 0..=50 { not page.is_filled(mark.from.toward(mark.to, F64(i) / 50.0)) }
  }

  Piece { pin, rings, rim_marks: lines }
}

// Returns the back fan and the front fan.
fn cut_apart(page: Printout) -> (Piece, Piece) {
  [cut] = page.lines.filter(line => line.is_dashed) else panic("there is one dashed line")
  expect cut.from.x <= 0.0 and cut.to.x >= page.size.x and cut.from.y == cut.to.y
  (cut_out(page, cut.from.y, page.size.y), cut_out(page, 0.0, cut.from.y))
}

// How far the front fan turns to bring its line onto the mark with this label.
fn turn_to_mark(page: Printout, back: Piece, front: Piece, label: Str) -> F64 {
  [written] = page.labels.filter(it => it.text == label) else panic("one mark is {label}")
  [mark] = back.rim_marks.filter(it => middle(it).distance_to(written.at) < 3.0)
    else panic("{label} is beside a mark")
  [line] = front.rim_marks else panic("the front fan has one line")
  (to_mark, to_line) = (middle(mark).minus(back.pin), middle(line).minus(front.pin))
  expect to_mark.length().is_near(to_line.length(), 1.0)
  to_mark.angle() - to_line.angle()
}

pub fn expect_faces_on_sheet(svg: Str, design: Design) {
  page = printed(svg)
  (back, front) = cut_apart(page)
  for (expression, label) in [(Expression.first, "1"), (Expression.second, "2")] {
    turn = turn_to_mark(page, back, front, label)
    caption = "Face {label}: {turn.abs().round()}° {if turn < 0.0 { "left" } else { "right" }}"
    expect page.labels.any(it => it.text == caption)

    tones = tones_of(design.face(expression), design.spacing, dots => {
      at = dots.times(0.1)
      page.is_filled(back.pin.plus(at)) or page.is_filled(front.pin.plus(at.turned(-turn)))
    })

    expect tones.ink >= 99.5
    expect 48.0 <= tones.paper <= 52.0
  }
}

// These seeds put the pivot furthest out, and the angles furthest apart or closest together.
test "pinned by its targets and turned to its marks, the sheet shows each face" {
  set_time_limit(120s)
  (spacing, seed) = each((6, 22_209), (10, 1276), (16, 36_579))
  design = checkered(spacing, u16(seed))
  expect_faces_on_sheet(Sheet.html(outlines_of(design), design.secret()).xml(), design)
}

// How many percent of the back fan's ringed part let light through, with the front fan turned and
// its pin this many millimeters off.
fn percent_light(back: Piece, front: Piece, turn: F64, slip: Point) -> F64 {
  rings = (back.rings + front.rings).filter(ring => ring.inner > 0.0)
  inner = rings.map(ring => ring.inner).min() else panic("there are rings")
  outer = rings.map(ring => ring.outer).max() else panic("there are rings")

  // A sunflower's seeds cover the part evenly, and no two are at the same radius.
  seeds = List.filled_by(10_000, i => {
    share = (F64(i) + 0.5) / 10_000.0
    polar((inner * inner + share * (outer * outer - inner * inner)).sqrt(), 137.507_764 * F64(i))
  })

  light = seeds.count(at => {
    (on_back, on_front) = (back.pin.plus(at), front.pin.plus(at.minus(slip).turned(-turn)))
    not back.rings.any(ring => ring.has(on_back))
      and not front.rings.any(ring => ring.has(on_front))
  })

  F64(light) / 100.0
}

test "the target is dark when the pins are true, and lets light through when they aren't" {
  set_time_limit(120s)
  secret = sample_design().secret()
  (back, front) = cut_apart(printed(Sheet.html(Outlines { back: "", front: "" }, secret).xml()))
  expect [back, front].all(piece => piece.rings.any(ring => ring.outer >= 6.0))
  for turn in [-15.0, 0.0, 19.0] {
    expect percent_light(back, front, turn, Point {}) == 0.0
    for slip in [point(0.0, -0.1), point(-0.1, 0.0), polar(0.8, 45.0)] {
      expect percent_light(back, front, turn, slip) >= 5.0
    }
  }

  // These go past whole numbers of rings, and then on until the targets have parted.
  for step in 5..=100 {
    expect percent_light(back, front, 0.0, polar(0.02 * F64(step), 47.0 * F64(step))) >= 5.0
  }

  for millimeters in 3..=20 {
    expect percent_light(back, front, 0.0, polar(F64(millimeters), 90.0)) >= 5.0
  }
}
