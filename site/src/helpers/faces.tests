// Helpers with which tests draw without a page. They count in millimeters from the pad's middle.
import ../face { Face }
import ../geometry { Point, point }

const millimeters_per_cell = 0.4

fn in_cells(at: Point) -> Point { at.times(1.0 / millimeters_per_cell).plus(point(85.0, 85.0)) }

// The pad on which a mark of this color shows.
pub fn ground_for(is_ink: Bool) -> Face {
  if is_ink { Face.blank() } else { Face.blank().inverted() }
}

pub fn line(edit face: Face, from: Point, to: Point, brush: F64, is_ink: Bool = true) {
  face.stroke(in_cells(from), in_cells(to), (brush / millimeters_per_cell).round(), is_ink)
}

pub fn dab(edit face: Face, at: Point, brush: F64, is_ink: Bool = true) {
  line(edit face, at, at, brush, is_ink: is_ink)
}

pub fn eyes_and_mouth() -> Face {
  var face = Face.blank()
  for x in [-10.0, 10.0] { dab(edit face, point(x, -10.0), 4.0) }
  line(edit face, point(-14.0, 12.0), point(14.0, 12.0), 4.0)
  face
}
