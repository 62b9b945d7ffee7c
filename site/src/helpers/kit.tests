// Helpers with which tests build the kit as a maker would: it's cut out, pinned and turned by
// nothing but its own marks. Lengths are in millimeters.
import ../design { Design }
import ../geometry { Point, Pose, point }
import ./tones { tones_of }
import ./printer { Label, Line, Outline, Printout, Ring, printed }
import ../secret { Expression }

// What is inside one cutting line.
pub data Piece {
  page: Frozen<Printout>,
  cut: Outline,
  leaf: Outline,
  pin: Point,
  rings: List<Ring>,
  rim_marks: List<Line>,
  labels: List<Label>,
}

fn cut_out(page: Frozen<Printout>, cut: Outline) -> Piece {
  [leaf] = page.clips.filter(clip => cut.has(clip.corners[0])) else panic("there is one leaf")

  // The rings all have to circle the spot, or the pin's place is in doubt.
  rings = page.rings.filter(ring => cut.has(ring.middle))
  [spot] = rings.filter(ring => ring.inner == 0.0) else panic("there is one spot to pierce")
  pin = spot.middle
  expect rings.all(ring => ring.middle == pin and (ring == spot or ring.inner > 2.0 * spot.outer))

  // A rim mark points at the pin, and isn't lost among the stripes.
  rim_marks = page.lines.filter(line => cut.has(line.middle()))
  for mark in rim_marks {
    expect mark.from.minus(pin).angle().is_near(mark.to.minus(pin).angle(), 0.01)
    expect every i in 0..=50 { not leaf.has(mark.from.toward(mark.to, F64(i) / 50.0)) }
  }

  labels = page.labels.filter(label => cut.has(label.at))
  Piece { page, cut, leaf, pin, rings, rim_marks, labels }
}

pub fn Piece.says(self, text: Str) -> Bool { @labels.any(label => label.text == text) }

// The leaf's outline begins at its left corner, and has its right one 200 corners on.
pub fn Piece.leaf_corners(self) -> (Point, Point) { (@leaf.corners[0], @leaf.corners[200]) }

// The piece on its page, with its leaf upright and its pin as the rivet.
pub fn Piece.pose(self) -> Pose {
  (left, right) = @leaf_corners()
  Pose { rivet: @pin, tilt: right.minus(left).angle() - 90.0 }
}

// How near all the ink but the stripes comes to a point.
pub fn Piece.room_around(self, at: Point) -> F64 {
  distances = [@cut.distance_to(at) - printer.half_line]
    + @rings.map(ring => ring.middle.distance_to(at) - ring.outer)
    + @rim_marks.map(mark => mark.distance_to(at) - printer.half_line)
    + @labels.map(label => label.box.distance_to(at))
  distances.min() else panic("there is a cutting line")
}

// `scale` is how many times larger than small the kit should be.
pub data Kit { back: Piece, front: Piece, scale: F64 }

pub fn Kit.new(svgs: [Text], scale: F64) -> Kit {
  var pieces = List<Piece>()
  for svg in svgs {
    page = Frozen.of(printed(svg))
    for cut in page.loops { pieces.push(cut_out(page, cut)) }
  }

  expect pieces.size == 2
  [back] = pieces.filter(piece => piece.says("Back")) else panic("one fan is the back")
  [front] = pieces.filter(piece => piece.says("Front")) else panic("one fan is the front")
  Kit { back, front, scale }
}

// How far the front fan turns to bring its line onto the mark with this label.
pub fn Kit.turn_to_mark(self, label: Str) -> F64 {
  [written] = @back.labels.filter(it => it.text == label) else panic("one mark is {label}")
  [mark] = @back.rim_marks.filter(it => it.middle().distance_to(written.at) < 3.0 * @scale)
    else panic("{label} is beside a mark")
  [line] = @front.rim_marks else panic("the front fan has one line")
  (to_mark, to_line) = (@back.pose().to_fan(mark.middle()), @front.pose().to_fan(line.middle()))
  expect to_mark.length().is_near(to_line.length(), 1.0)
  to_mark.angle() - to_line.angle()
}

// Where a point lies on the back fan's page and on the front fan's. It's measured from the back
// fan's pin, and `slip` is how far the front fan's is from that.
pub fn Kit.on_pages(self, at: Point, turn: F64, slip: Point = Point {}) -> (Point, Point) {
  (@back.pose().to_stage(at), @front.pose().to_stage(at.minus(slip).turned(-turn)))
}

pub fn Kit.expect_faces(self, design: Design, names: (Text, Text)? = none) {
  for (expression, label) in [(Expression.first, "1"), (Expression.second, "2")] {
    turn = @turn_to_mark(label)
    name = if names is some((first, second)) {
      "{if label == "1" { first } else { second }}, "
    } else {
      ""
    }

    caption =
      "Face {label}: {name}{turn.abs().round()}° {if turn < 0.0 { "left" } else { "right" }}"
    expect @back.page.labels.any(it => it.text == caption)

    tones = tones_of(design.face(expression), design.spacing, dots => {
      (on_back, on_front) = @on_pages(dots.times(0.1 * @scale), turn)
      @back.page.is_filled(on_back) or @front.page.is_filled(on_front)
    })

    expect tones.ink >= 99.5
    expect 48.0 <= tones.paper <= 52.0
  }
}
