// Finds the parts of a drawing that are too fine for the stripes to show.
//
// A stripe needs room to bend from light to dark, so a detail has to be two stripes wide. The nib
// is a round dot of that width. A cell is too fine if the nib can't cover it without also covering
// the other color, unless it's just the ragged edge of a wider dot, which is called a bulge. That
// goes for a narrow gap as much as for a thin line.
import ./bulge { Bulge, Position, bulges_for }
import ./face { Face, cell_count, cells_across, dots_per_cell, is_in_disc }

// The distance from one stripe to the next, in dots.
pub type Spacing = Int where 6 <= it <= 16 and it % 2 == 0

pub const usual_spacing: Spacing = 8

// These are in cells. The nib may hang over the pad's edge, where there is no ink.
pub type NibWidth = Int where 3 <= it <= 8
type NibCorner = Int where -8 <= it < cells_across

pub fn nib_width(spacing: Spacing) -> NibWidth {
  claim result * dots_per_cell == 2 * spacing

  2 * spacing / dots_per_cell
}

// What a drawing is measured with.
pub type Gauge { pub readonly width: NibWidth, bulges: List<Bulge> }
  claim every bulge in @bulges { is_as_wide(bulge, @width) }

pub fn Gauge.new(spacing: Spacing) -> Gauge {
  claim result.width == nib_width(spacing)

  // Bulges are worked out with sines, which a proof can't follow, so their widths are checked here.
  width = nib_width(spacing)
  Gauge { width, bulges: bulges_for(width).filter(bulge => is_as_wide(bulge, width)) }
}

// This one counts a ragged edge as too fine.
pub fn Gauge.strict(spacing: Spacing) -> Gauge { Gauge { width: nib_width(spacing), bulges: [] } }

// Whether a bulge has a row as wide as the nib close to its cell, and so can't fit a thin line.
fn is_as_wide(bulge: Bulge, width: NibWidth) -> Bool {
  any down in -4..=4 {
    any start in 1 - width..=0 { has_row(bulge, width, start, down) }
  }
}

fn has_row(bulge: Bulge, width: NibWidth, start: NibCorner, down: Int) -> Bool {
  every across in start..start + width { bulge.covers(across, down) }
}

// Says for each cell, in the order of `Face.cells`, whether it's too fine.
pub fn too_fine(face: Face, spacing: Spacing) -> List<Bool> {
  claim result.size == cell_count
  claim every i in 0..cell_count {
    result[i] == not is_bold(face, Gauge(spacing), i % cells_across, i / cells_across)
  }

  Gauge(spacing).too_fine(face)
}

pub fn Gauge.too_fine(self, face: Face) -> List<Bool> {
  claim result.size == cell_count
  claim every i in 0..cell_count {
    result[i] == not is_bold(face, self, i % cells_across, i / cells_across)
  }

  List.filled_by(cell_count, i => @is_too_fine(face, i % cells_across, i / cells_across))
}

pub fn Gauge.is_too_fine(self, face: Face, x: Position, y: Position) -> Bool {
  claim result == not is_bold(face, self, x, y)

  not nib_covers(face, @width, x, y) and not @bulges.any(bulge => bulge.fits(face, x, y))
}

fn nib_covers(face: Face, width: NibWidth, x: Position, y: Position) -> Bool {
  claim result == has_room(face, width, x, y)

  is_ink = face.is_ink(x, y)
  for down in 0..width {
    for across in 0..width {
      if is_in_disc(width, across, down) and nib_fits(face, width, x - across, y - down, is_ink) {
        return true
      }
    }
  }

  false
}

fn nib_fits(face: Face, width: NibWidth, left: NibCorner, top: NibCorner, is_ink: Bool) -> Bool {
  claim result == is_one_color(face, width, left, top, is_ink)

  for down in 0..width {
    for across in 0..width {
      if is_in_disc(width, across, down) and face.is_ink(left + across, top + down) != is_ink {
        return false
      }
    }
  }

  true
}

spec fn is_one_color(
  face: Face,
  width: NibWidth,
  left: NibCorner,
  top: NibCorner,
  is_ink: Bool,
) -> Bool {
  every down in 0..width {
    every across in 0..width {
      not is_in_disc(width, across, down) or face.is_ink(left + across, top + down) == is_ink
    }
  }
}

spec fn has_room(face: Face, width: NibWidth, x: Position, y: Position) -> Bool {
  any down in 0..width {
    any across in 0..width {
      is_in_disc(width, across, down)
        and is_one_color(face, width, x - across, y - down, face.is_ink(x, y))
    }
  }
}

spec fn is_bold(face: Face, gauge: Gauge, x: Position, y: Position) -> Bool {
  has_room(face, gauge.width, x, y) or any bulge in gauge.bulges { bulge.fits(face, x, y) }
}

// The harm, without the nib: an upright line or gap that is under two stripes wide never goes
// unreported. `left` and `right` are columns of the other color, on each side of it.
pub proof fn thin_lines_are_reported(
  face: Face,
  spacing: Spacing,
  cell: Int,
  left: Int,
  right: Int,
) {
  spec x = cell % cells_across
  spec y = cell / cells_across

  require 0 <= cell < cell_count and left < x < right
  require (right - left - 1) * dots_per_cell < 2 * spacing
  require every row in y - 4..=y + 4 {
    face.is_ink(left, row) != face.is_ink(x, y) and face.is_ink(right, row) != face.is_ink(x, y)
  }

  claim too_fine(face, spacing)[cell]

  width = nib_width(spacing)
  prove every across in 0..width { is_in_disc(width, across, width / 2) }
  prove every down in 0..width {
    every across in 0..width {
      not is_one_color(face, width, x - across, y - down, face.is_ink(x, y))
    }
  } by {
    // The nib's middle row is its full width, so it runs into one side or the other.
    side = if x - across <= left { left } else { right }
    prove is_in_disc(width, side - (x - across), width / 2)
    prove face.is_ink(side, y - down + width / 2) != face.is_ink(x, y)
  }

  proof no_bulge_fits(face, Gauge(spacing), x, y, left, right)
}

proof fn no_bulge_fits(face: Face, gauge: Gauge, x: Position, y: Position, left: Int, right: Int) {
  require left < x < right and right - left - 1 < gauge.width
  require every row in y - 4..=y + 4 {
    face.is_ink(left, row) != face.is_ink(x, y) and face.is_ink(right, row) != face.is_ink(x, y)
  }

  claim every bulge in gauge.bulges { not bulge.fits(face, x, y) }

  prove every bulge in gauge.bulges { not bulge.fits(face, x, y) } by {
    prove every down in -4..=4 {
      every start in 1 - gauge.width..=0 {
        not (has_row(bulge, gauge.width, start, down) and bulge.fits(face, x, y))
      }
    } by {
      side = if x + start <= left { left } else { right }
      prove if has_row(bulge, gauge.width, start, down) { bulge.covers(side - x, down) }
    }
  }
}
