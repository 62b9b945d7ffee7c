import ./helpers/faces { dab, eyes_and_mouth, ground_for, line }
import ./face { Face }
import ./geometry { Point, point }

fn count_too_fine(face: Face, spacing: Spacing) -> Int {
  too_fine(face, spacing).count(is_fine => is_fine)
}

// The middle of each cell that is too fine, in millimeters from the pad's middle.
fn fine_places(face: Face, spacing: Spacing) -> List<Point> {
  var places = List<Point>()
  for i, is_fine in too_fine(face, spacing) {
    if is_fine {
      places.push(point(F64(i % 170) - 84.5, F64(i / 170) - 84.5).times(0.4))
    }
  }

  places
}

test "an empty pad and a full one are fine at any spacing" {
  spacing = each(6, 8, 10, 12, 14, 16)
  expect count_too_fine(Face.blank(), spacing) == 0
  expect count_too_fine(Face.blank().inverted(), spacing) == 0
}

// One that was dropped would leave the proofs true, and have some bold edge called too fine.
test "every bulge passes the check that the proofs rely on" {
  spacing = each(6, 8, 10, 12, 14, 16)
  expect Gauge(spacing).bulges.size == 180
}

test "a line or a gap has to be two stripes wide" {
  (spacing, enough) = each((6, 3), (8, 4), (12, 6), (16, 8))
  is_ink = each(true, false)
  wide = Face.inked_where((_, y) => (80 <= y < 80 + enough) == is_ink)
  thin = Face.inked_where((_, y) => (80 <= y < 79 + enough) == is_ink)
  expect not too_fine(wide, spacing)[80 * 170 + 50]
  expect too_fine(thin, spacing)[80 * 170 + 50]
}

test "one speck is too fine, and nothing around it" {
  face = Face.inked_where((x, y) => x == 30 and y == 90)
  expect count_too_fine(face, 6) == 1 and too_fine(face, 6)[90 * 170 + 30]
}

test "a whisker on a bold shape is too fine for its whole length" {
  face = Face.inked_where((x, y) => (40 <= x < 60 and 70 <= y < 90) or (60 <= x < 75 and y == 80))
  expect count_too_fine(face, 6) == 15
}

test "eyes and a mouth from the usual brush are bold, and only a thin nose is too fine" {
  var face = eyes_and_mouth()
  expect count_too_fine(face, 8) == 0
  line(edit face, point(0.0, -4.0), point(0.0, 4.0), 0.8)
  expect count_too_fine(face, 8) == 2 * 22
  expect fine_places(face, 8).all(at => at.x.abs() < 0.4 and at.y.abs() < 4.4)
}

test "a dot from the usual brush is bold, whether it's inked or erased" {
  (spacing, is_ink) = (each(8, 16), each(true, false))
  var face = ground_for(is_ink)
  dab(edit face, Point {}, 4.0, is_ink: is_ink)
  expect count_too_fine(face, spacing) == 0
}

test "a speck or a pinhole from the finest brush is too fine" {
  is_ink = each(true, false)
  var face = ground_for(is_ink)
  dab(edit face, Point {}, 0.8, is_ink: is_ink)
  expect count_too_fine(face, 8) == 4
}

test "a narrow gap between two bold lines is too fine, and their round ends aren't" {
  var face = Face.blank()
  for x in [-2.4, 2.4] { line(edit face, point(x, -10.0), point(x, 10.0), 4.0) }
  expect fine_places(face, 8).count(at => at.y.abs() < 10.0) == 2 * 50
  expect fine_places(face, 8).all(at => at.x.abs() < 0.4)
}

test "a whisker on a big dot is too fine, and the rest of the dot's edge isn't" {
  var face = Face.blank()
  dab(edit face, Point {}, 12.0)
  line(edit face, Point {}, point(0.0, -9.0), 0.8)
  expect fine_places(face, 8).count(at => at.y < -6.4) == 2 * 7
  expect fine_places(face, 8).all(at => at.x.abs() < 0.8 and at.y < -6.0)
}
