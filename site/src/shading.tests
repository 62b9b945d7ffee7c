import random
import ./helpers/faces { line }
import ./helpers/tones { from_pivot }

// A plain model: how much of a square is ink, added up cell by cell. Lengths are in cells.
fn ink_share(face: Face, middle: Point, width: F64) -> F64 {
  var ink = 0.0
  (column, row) = (middle.x.to_int_clamped(), middle.y.to_int_clamped())
  for y in row - 5..=row + 5 {
    for x in column - 5..=column + 5 {
      if face.is_ink(x, y) {
        ink += overlap(x, middle.x, width) * overlap(y, middle.y, width)
      }
    }
  }

  ink / (width * width)
}

fn overlap(cell: Int, middle: F64, width: F64) -> F64 {
  max(0.0, min(F64(cell + 1), middle + width / 2.0) - max(F64(cell), middle - width / 2.0))
}

// The proofs take the shades as given, so this is what ties them to the drawing.
test "each shade is the share of ink in the 1.75 stripes around its place" (seed: u64) {
  set_time_limit(120s)
  var rng = random.new(seed), face = Face.blank().inverted()
  for i in 0..12 {
    ends = List.filled_by(2, _ => polar(40.0 * rng.float(), 360.0 * rng.float()))
    line(edit face, ends[0], ends[1], 0.8 + 11.2 * rng.float(), is_ink: i % 3 == 2)
  }

  spacing = 6 + 2 * rng.below(6)
  shading = shading_of(face, spacing)
  for _ in 0..5000 {
    (step, dots) = (rng.between(-160, 160), rng.between(200, 1050))
    place = polar(F64(dots) + 0.5, F64(step) / 4.0).minus(from_pivot(Point {})).times(0.25)
    expected = 64.0 * ink_share(face, place, 1.75 * F64(spacing) / 4.0)
    expect F64(shading.at(step).at(100 * dots + rng.below(100))).is_near(expected, 0.501)
  }
}
