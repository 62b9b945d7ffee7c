// Finds the parts of a drawing that are too fine for the stripes to show.
//
// A stripe needs room to bend from light to dark, so a detail has to be two stripes wide. The nib
// is a round dot of that width. A cell is too fine if the nib can't cover it without also covering
// the other color, unless it's just the ragged edge of a wider dot, which is called a bulge. That
// goes for a narrow gap as much as for a thin line.
import ./bulge { Bulge, Position, bulges_for }
import ./face { Face, cell_count, cells_across, dots_per_cell, is_in_disc }

part far_strokes
part thin_lines

// The distance from one stripe to the next, in dots.
pub type Spacing = Int where 6 <= it <= 16 and it % 2 == 0

const spacings: List<Spacing> = [6, 8, 10, 12, 14, 16]
pub const usual_spacing: Spacing = 8

// These are in cells. The nib may hang over the pad's edge, where there is no ink.
pub type NibWidth = Int where 3 <= it <= 8
type NibCorner = Int where -8 <= it <= cells_across

pub fn nib_width(spacing: Spacing) -> NibWidth {
  claim result * dots_per_cell == 2 * spacing

  2 * spacing / dots_per_cell
}

// What a drawing is measured with.
pub type Gauge { pub readonly width: NibWidth, bulges: List<Bulge> }
  claim every bulge in @bulges { holds_nib(bulge, @width) }

pub fn Gauge.new(spacing: Spacing) -> Gauge {
  claim result.width == nib_width(spacing)

  // Bulges are worked out with sines, which a proof can't follow, so each is checked here.
  width = nib_width(spacing)
  Gauge { width, bulges: bulges_for(width).filter(bulge => holds_nib(bulge, width)) }
}

// This one counts a ragged edge as too fine.
pub fn Gauge.strict(spacing: Spacing) -> Gauge { Gauge { width: nib_width(spacing), bulges: [] } }

// Whether a bulge holds the whole nib right beside its cell, and so can't fit a thin line.
fn holds_nib(bulge: Bulge, width: NibWidth) -> Bool {
  (left, top) = (bulge.nib_corner.across, bulge.nib_corner.down)
  -width <= left <= 1 and -width <= top <= 1 and every down in 0..width {
    every across in 0..width {
      not is_in_disc(width, across, down) or bulge.covers(left + across, top + down)
    }
  }
}

// Says for each cell, in the order of `Face.cells`, whether it's too fine.
pub fn too_fine(face: Face, spacing: Spacing) -> List<Bool> {
  claim result.size == cell_count
  claim every i in 0..cell_count {
    result[i] == not is_bold(face, Gauge(spacing), i % cells_across, i / cells_across)
  }

  Gauge(spacing).too_fine(face)
}

pub fn Gauge.too_fine(self, face: Face) -> List<Bool> {
  claim result.size == cell_count
  claim every i in 0..cell_count {
    result[i] == not is_bold(face, self, i % cells_across, i / cells_across)
  }

  List.filled_by(cell_count, i => @is_too_fine(face, i % cells_across, i / cells_across))
}

pub fn Gauge.is_too_fine(self, face: Face, x: Position, y: Position) -> Bool {
  claim result == not is_bold(face, self, x, y)

  not nib_covers(face, @width, x, y) and not @bulges.any(bulge => bulge.fits(face, x, y))
}

// A gauge is slow to make, so this has one for each spacing, for a caller whose cells differ in
// that.
pub type Gauges { by_spacing: Map<Spacing, Gauge> }
  claim every spacing, gauge in @by_spacing { identical(gauge, Gauge(spacing)) }

pub fn Gauges.new() -> Gauges {
  Gauges { by_spacing: Map.of(spacings, it => (it, Gauge(it))) }
}

pub fn Gauges.is_too_fine(self, face: Face, spacing: Spacing, cell: Int) -> Bool {
  require 0 <= cell < cell_count
  claim result == too_fine(face, spacing)[cell]

  gauge = @by_spacing.get(spacing) else panic("each spacing has a gauge")
  gauge.is_too_fine(face, cell % cells_across, cell / cells_across)
}

fn nib_covers(face: Face, width: NibWidth, x: Position, y: Position) -> Bool {
  claim result == has_room(face, width, x, y)

  is_ink = face.is_ink(x, y)
  for down in 0..width {
    for across in 0..width {
      if is_in_disc(width, across, down) and nib_fits(face, width, x - across, y - down, is_ink) {
        return true
      }
    }
  }

  false
}

fn nib_fits(face: Face, width: NibWidth, left: NibCorner, top: NibCorner, is_ink: Bool) -> Bool {
  claim result == is_one_color(face, width, left, top, is_ink)

  for down in 0..width {
    for across in 0..width {
      if is_in_disc(width, across, down) and face.is_ink(left + across, top + down) != is_ink {
        return false
      }
    }
  }

  true
}

spec fn is_one_color(
  face: Face,
  width: NibWidth,
  left: NibCorner,
  top: NibCorner,
  is_ink: Bool,
) -> Bool {
  every down in 0..width {
    every across in 0..width {
      not is_in_disc(width, across, down) or face.is_ink(left + across, top + down) == is_ink
    }
  }
}

spec fn has_room(face: Face, width: NibWidth, x: Position, y: Position) -> Bool {
  any down in 0..width {
    any across in 0..width {
      is_in_disc(width, across, down)
        and is_one_color(face, width, x - across, y - down, face.is_ink(x, y))
    }
  }
}

spec fn is_bold(face: Face, gauge: Gauge, x: Position, y: Position) -> Bool {
  has_room(face, gauge.width, x, y) or any bulge in gauge.bulges { bulge.fits(face, x, y) }
}
