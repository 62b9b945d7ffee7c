// The sheet, from the maker's side: it's cut, pinned and turned by nothing but its own marks.
import ./design { Design }
import ./geometry { Point, point }
import ./judging { checkered, tones_of }
import ./outlines { outlines_of }
import ./plotting { Line, Printout, printed }
import ./secret { Expression }

// One of the two pieces that the sheet is cut into. Lengths are in millimeters.
type Piece { pin: Point, rim_marks: List<Line> }

fn middle(line: Line) -> Point { line.from.toward(line.to, 0.5) }

fn cut_out(page: Printout, top: F64, bottom: F64) -> Piece {
  lines = page.lines.filter(line => not line.is_dashed and top < middle(line).y < bottom)
  for end in lines.map(line => line.from) + lines.map(line => line.to) {
    expect 0.0 < end.x < page.size.x and top < end.y < bottom
  }

  // The cross is the two lowest lines. They have to halve each other, or the pin's place is in
  // doubt.
  [bar, other_bar, ..] = lines.sorted_by(line => -middle(line).y) else panic("there is no cross")
  pin = middle(bar)
  expect middle(other_bar).distance_to(pin) < 0.01
  expect other_bar.to.distance_to(bar.from).is_near(other_bar.to.distance_to(bar.to), 0.01)

  // A rim mark points at the pin, and isn't lost among the stripes.
  rim_marks = lines.filter(line => line != bar and line != other_bar)
  for mark in rim_marks {
    expect mark.from.minus(pin).angle().is_near(mark.to.minus(pin).angle(), 0.01)
    expect every i in 0..=50 { not page.is_filled(mark.from.toward(mark.to, F64(i) / 50.0)) }
  }

  Piece { pin, rim_marks }
}

// Returns the back fan and the front fan.
fn cut_apart(page: Printout) -> (Piece, Piece) {
  [cut] = page.lines.filter(line => line.is_dashed) else panic("there is one dashed line")
  expect cut.from.x <= 0.0 and cut.to.x >= page.size.x and cut.from.y == cut.to.y
  (cut_out(page, cut.from.y, page.size.y), cut_out(page, 0.0, cut.from.y))
}

// How far the front fan turns to bring its line onto the mark with this label.
fn turn_to_mark(page: Printout, back: Piece, front: Piece, label: Str) -> F64 {
  [written] = page.labels.filter(it => it.text == label) else panic("one mark is {label}")
  [mark] = back.rim_marks.filter(it => middle(it).distance_to(written.at) < 3.0)
    else panic("{label} is beside a mark")
  [line] = front.rim_marks else panic("the front fan has one line")
  (to_mark, to_line) = (middle(mark).minus(back.pin), middle(line).minus(front.pin))
  expect to_mark.length().is_near(to_line.length(), 1.0)
  to_mark.angle() - to_line.angle()
}

pub fn expect_faces_on_sheet(svg: Str, design: Design) {
  page = printed(svg)
  (back, front) = cut_apart(page)
  for (expression, label) in [(Expression.first, "1"), (Expression.second, "2")] {
    turn = turn_to_mark(page, back, front, label)
    caption = "Face {label}: {turn.abs().round()}° {if turn < 0.0 { "left" } else { "right" }}"
    expect page.labels.any(it => it.text == caption)

    tones = tones_of(design.face(expression), design.spacing, dots => {
      at = dots.times(0.1)
      page.is_filled(back.pin.plus(at)) or page.is_filled(front.pin.plus(at.turned(-turn)))
    })

    expect tones.ink >= 99.5
    expect 48.0 <= tones.paper <= 52.0
  }
}

// These seeds put the pivot furthest out, and the angles furthest apart or closest together.
test "pinned by its crosses and turned to its marks, the sheet shows each face" {
  set_time_limit(120s)
  (spacing, seed) = each((6, 22_209), (10, 1276), (16, 36_579))
  design = checkered(spacing, u16(seed))
  expect_faces_on_sheet(Sheet.html(outlines_of(design), design.secret()).xml(), design)
}
