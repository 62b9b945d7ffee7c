// Lays a face over the back fan, and reads off how dark it is along each spoke.
import ./detail { Spacing }
import ./face { Face, cells_across, dots_per_cell }
import ./geometry { Point, point, polar }
import ./stripes { Shade, Shades, full_shade }
import ./weave { Shading, face_reach, steps_per_degree, stripe_reach }

// The pad's top left corner, measured from the pivot.
pub const pad_corner = point(-340.0, -970.0)

const furthest_shade = 1000

// A face's edges are blurred over this many stripes. Any less, and the bends look like creases.
const blur_in_stripes = 1.75

pub fn shading_of(face: Face, spacing: Spacing) -> Shading {
  totals = InkTotals(face)
  blur = blur_in_stripes * F64(spacing) / F64(dots_per_cell)
  spokes = List.filled_by(2 * stripe_reach + 1, i => shades_along(i - stripe_reach, totals, blur))
  Shading { spokes }
}

fn shades_along(step: Int, totals: InkTotals, blur: F64) -> Shades {
  if step.abs() > face_reach { return Shades {} }
  outward = polar(1.0, F64(step) / F64(steps_per_degree))
  var levels = List<Shade>()
  for radius in 0..furthest_shade {
    cell = outward.times(F64(radius) + 0.5).minus(pad_corner).times(1.0 / F64(dots_per_cell))
    level = totals.share_around(cell, blur) * F64(full_shade)
    levels.push(u8(level.round().to_int_clamped(0, full_shade)))
  }

  Shades { levels }
}

// For each corner of a cell, how much ink lies above it and to its left.
type InkTotals { rows: List<List<F64>> }

fn InkTotals.new(face: Face) -> InkTotals {
  var rows = List.filled(cells_across + 1, List.filled(cells_across + 1, 0.0))
  for y in 0..cells_across {
    var in_row = 0.0
    for x in 0..cells_across {
      if face.is_ink(x, y) { in_row += 1.0 }
      rows[y + 1][x + 1] = rows[y][x + 1] + in_row
    }
  }

  InkTotals { rows }
}

// How much of a square is ink, from 0 to 1.
fn InkTotals.share_around(self, middle: Point, width: F64) -> F64 {
  (left, top) = (middle.x - width / 2.0, middle.y - width / 2.0)
  (right, bottom) = (left + width, top + width)
  ink = @up_to(right, bottom) - @up_to(left, bottom) - @up_to(right, top) + @up_to(left, top)
  ink / (width * width)
}

fn InkTotals.up_to(self, x: F64, y: F64) -> F64 {
  (column, across) = cell_and_share(x)
  (row, down) = cell_and_share(y)
  above = @rows[row][column] * (1.0 - across) + @rows[row][column + 1] * across
  below = @rows[row + 1][column] * (1.0 - across) + @rows[row + 1][column + 1] * across
  above * (1.0 - down) + below * down
}

fn cell_and_share(position: F64) -> (Int, F64) {
  cell = position.floor().to_int_clamped(0, cells_across - 1)
  (cell, (position - F64(cell)).clamp(0.0, 1.0))
}
