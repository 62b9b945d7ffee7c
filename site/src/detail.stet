// Finds the parts of a drawing that are too fine for the stripes to show.
//
// A stripe needs room to bend from light to dark, so a detail has to be two stripes wide. The nib
// is a round dot of that width. A cell is too fine if the nib can't cover it without also covering
// the other color, unless it's just the ragged edge of a wider dot, which is called a bulge. That
// goes for a narrow gap as much as for a thin line.
import ./bulge { Bulge, Position, bulges_for }
import ./face { Face, cell_count, cells_across, dots_per_cell, is_in_disc }

// The distance from one stripe to the next, in dots.
pub type Spacing = Int where 6 <= it <= 16 and it % 2 == 0

pub const usual_spacing: Spacing = 8

// These are in cells. The nib may hang over the pad's edge, where there is no ink.
pub type NibWidth = Int where 3 <= it <= 8
type NibCorner = Int where -8 <= it < cells_across

pub fn nib_width(spacing: Spacing) -> NibWidth {
  claim result * dots_per_cell == 2 * spacing

  2 * spacing / dots_per_cell
}

// What a drawing is measured with.
pub type Gauge { pub readonly width: NibWidth, bulges: List<Bulge> }
  claim every bulge in @bulges { is_as_wide(bulge, @width) }

pub fn Gauge.new(spacing: Spacing) -> Gauge {
  claim result.width == nib_width(spacing)

  // Bulges are worked out with sines, which a proof can't follow, so their widths are checked here.
  width = nib_width(spacing)
  Gauge { width, bulges: bulges_for(width).filter(bulge => is_as_wide(bulge, width)) }
}

// This one counts a ragged edge as too fine.
pub fn Gauge.strict(spacing: Spacing) -> Gauge { Gauge { width: nib_width(spacing), bulges: [] } }

// The way that a line runs.
pub type Run = upright | level

// Whether a bulge is as wide as the nib close to its cell, both ways, and so can't fit a thin line.
fn is_as_wide(bulge: Bulge, width: NibWidth) -> Bool {
  spans(bulge, width, :upright) and spans(bulge, width, :level)
}

fn spans(bulge: Bulge, width: NibWidth, run: Run) -> Bool {
  any along in -4..=4 {
    any start in 1 - width..=0 { spans_at(bulge, width, run, start, along) }
  }
}

fn spans_at(bulge: Bulge, width: NibWidth, run: Run, start: NibCorner, along: Int) -> Bool {
  every aside in start..start + width {
    if run == :upright { bulge.covers(aside, along) } else { bulge.covers(along, aside) }
  }
}

// Says for each cell, in the order of `Face.cells`, whether it's too fine.
pub fn too_fine(face: Face, spacing: Spacing) -> List<Bool> {
  claim result.size == cell_count
  claim every i in 0..cell_count {
    result[i] == not is_bold(face, Gauge(spacing), i % cells_across, i / cells_across)
  }

  Gauge(spacing).too_fine(face)
}

pub fn Gauge.too_fine(self, face: Face) -> List<Bool> {
  claim result.size == cell_count
  claim every i in 0..cell_count {
    result[i] == not is_bold(face, self, i % cells_across, i / cells_across)
  }

  List.filled_by(cell_count, i => @is_too_fine(face, i % cells_across, i / cells_across))
}

pub fn Gauge.is_too_fine(self, face: Face, x: Position, y: Position) -> Bool {
  claim result == not is_bold(face, self, x, y)

  not nib_covers(face, @width, x, y) and not @bulges.any(bulge => bulge.fits(face, x, y))
}

fn nib_covers(face: Face, width: NibWidth, x: Position, y: Position) -> Bool {
  claim result == has_room(face, width, x, y)

  is_ink = face.is_ink(x, y)
  for down in 0..width {
    for across in 0..width {
      if is_in_disc(width, across, down) and nib_fits(face, width, x - across, y - down, is_ink) {
        return true
      }
    }
  }

  false
}

fn nib_fits(face: Face, width: NibWidth, left: NibCorner, top: NibCorner, is_ink: Bool) -> Bool {
  claim result == is_one_color(face, width, left, top, is_ink)

  for down in 0..width {
    for across in 0..width {
      if is_in_disc(width, across, down) and face.is_ink(left + across, top + down) != is_ink {
        return false
      }
    }
  }

  true
}

spec fn is_one_color(
  face: Face,
  width: NibWidth,
  left: NibCorner,
  top: NibCorner,
  is_ink: Bool,
) -> Bool {
  every down in 0..width {
    every across in 0..width {
      not is_in_disc(width, across, down) or face.is_ink(left + across, top + down) == is_ink
    }
  }
}

spec fn has_room(face: Face, width: NibWidth, x: Position, y: Position) -> Bool {
  any down in 0..width {
    any across in 0..width {
      is_in_disc(width, across, down)
        and is_one_color(face, width, x - across, y - down, face.is_ink(x, y))
    }
  }
}

spec fn is_bold(face: Face, gauge: Gauge, x: Position, y: Position) -> Bool {
  has_room(face, gauge.width, x, y) or any bulge in gauge.bulges { bulge.fits(face, x, y) }
}

// Whether the other color runs straight past a cell for 3.6 mm, this many cells to one side of it.
spec fn has_wall(face: Face, x: Position, y: Position, run: Run, aside: Int) -> Bool {
  -8 <= aside <= 8 and every along in -4..=4 {
    face.is_ink(x, y)
      != if run == :upright {
        face.is_ink(x + aside, y + along)
      } else {
        face.is_ink(x + along, y + aside)
      }
  }
}

// The harm, without the nib: an upright or level line or gap that is under two stripes wide never
// goes unreported.
pub proof fn thin_lines_are_reported(
  face: Face,
  spacing: Spacing,
  cell: Int,
  run: Run,
  before: Int,
  after: Int,
) {
  spec x = cell % cells_across
  spec y = cell / cells_across

  require 0 <= cell < cell_count and before < 0 < after
  require (after - before - 1) * dots_per_cell < 2 * spacing
  require has_wall(face, x, y, run, before) and has_wall(face, x, y, run, after)

  claim too_fine(face, spacing)[cell]

  no_nib_fits_between(face, nib_width(spacing), x, y, run, before, after)
  no_bulge_fits_between(face, Gauge(spacing), x, y, run, before, after)
}

proof fn no_nib_fits_between(
  face: Face,
  width: NibWidth,
  x: Position,
  y: Position,
  run: Run,
  before: Int,
  after: Int,
) {
  require before < 0 < after and after - before - 1 < width
  require has_wall(face, x, y, run, before) and has_wall(face, x, y, run, after)
  claim not has_room(face, width, x, y)

  prove every i in 0..width {
    is_in_disc(width, i, width / 2) and is_in_disc(width, width / 2, i)
  }

  prove every down in 0..width {
    every across in 0..width {
      not is_one_color(face, width, x - across, y - down, face.is_ink(x, y))
    }
  } by {
    // The nib's middle row and column are its full width, so one of them runs into a wall.
    start = if run == :upright { -across } else { -down }
    wall = if start <= before { before } else { after }
    column = if run == :upright { wall - start } else { width / 2 }
    row = if run == :upright { width / 2 } else { wall - start }
    prove is_in_disc(width, column, row)
    prove face.is_ink(x - across + column, y - down + row) != face.is_ink(x, y)
  }
}

proof fn no_bulge_fits_between(
  face: Face,
  gauge: Gauge,
  x: Position,
  y: Position,
  run: Run,
  before: Int,
  after: Int,
) {
  require before < 0 < after and after - before - 1 < gauge.width
  require has_wall(face, x, y, run, before) and has_wall(face, x, y, run, after)
  claim every bulge in gauge.bulges { not bulge.fits(face, x, y) }

  prove every bulge in gauge.bulges { not bulge.fits(face, x, y) } by {
    prove spans(bulge, gauge.width, run)
    prove every along in -4..=4 {
      every start in 1 - gauge.width..=0 {
        not (spans_at(bulge, gauge.width, run, start, along) and bulge.fits(face, x, y))
      }
    } by {
      wall = if start <= before { before } else { after }
      prove if spans_at(bulge, gauge.width, run, start, along) {
        if run == :upright { bulge.covers(wall, along) } else { bulge.covers(along, wall) }
      }
    }
  }
}
