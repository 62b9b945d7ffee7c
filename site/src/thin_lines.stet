// The harm that the warning is there to prevent, stated without the nib or the bulges: a thin line
// or gap that goes unnoticed.
part of detail

pub type Run = upright | level

// Whether the other color runs straight past a cell for 3.6 mm, this many cells to one side of it.
spec fn has_wall(face: Face, x: Position, y: Position, run: Run, aside: Int) -> Bool {
  -8 <= aside <= 8 and every along in -4..=4 {
    (across, down) = if run == :upright { (aside, along) } else { (along, aside) }
    face.is_ink(x + across, y + down) != face.is_ink(x, y)
  }
}

// An upright or level line or gap that is under two stripes wide is always too fine.
pub proof fn thin_lines_are_too_fine(
  face: Face,
  spacing: Spacing,
  cell: Int,
  run: Run,
  before: Int,
  after: Int,
) {
  spec x = cell % cells_across
  spec y = cell / cells_across

  require 0 <= cell < cell_count and before < 0 < after
  require (after - before - 1) * dots_per_cell < 2 * spacing
  require has_wall(face, x, y, run, before) and has_wall(face, x, y, run, after)

  claim too_fine(face, spacing)[cell]

  width = nib_width(spacing)
  prove every i in 0..width {
    every middle in (width - 1) / 2..=width / 2 {
      is_in_disc(width, i, middle) and is_in_disc(width, middle, i)
    }
  }

  prove every top in -width..=1 {
    every left in -width..=1 {
      not is_one_color(face, width, x + left, y + top, face.is_ink(x, y))
    }
  } by {
    // The nib's middle rows and columns are its full width, so one of them runs into a wall.
    (start, along) = if run == :upright { (left, top) } else { (top, left) }
    wall = if start <= before { before } else { after }
    middle = if along < 0 { width / 2 } else { (width - 1) / 2 }
    (across, down) = if run == :upright { (wall - start, middle) } else { (middle, wall - start) }
    prove is_in_disc(width, across, down)
    prove face.is_ink(x + left + across, y + top + down) != face.is_ink(x, y)
  }

  too_fine_unless_beside_nib(face, spacing, cell)
}

// The points between two parallel lines. They count in cells, from the middle of some cell.
pub spec data Strip { across: Int, down: Int, low: Int, high: Int }

spec fn Strip.has(self, across: Int, down: Int) -> Bool {
  @low < @across * across + @down * down < @high
}

// Its width is `high - low` over the length of (across, down), which is squared here to stay whole.
spec fn Strip.is_no_wider_than(self, dots: Int) -> Bool {
  spread = (@high - @low) * dots_per_cell
  spread * spread <= dots * dots * (@across * @across + @down * @down)
}

// How far under two stripes a slanted line has to be, in dots. At two of the spacings, the nib is
// narrower from corner to corner than it is from side to side.
spec fn slack(spacing: Spacing) -> Int {
  if spacing == 8 or spacing == 14 { 6 } else { 4 }
}

// A line or gap at any slant is too fine if it's thinner by that much, wherever it keeps to a
// straight strip and nothing else of its color is within 3.2 mm both across and down.
pub proof fn slanted_lines_are_too_fine(face: Face, spacing: Spacing, cell: Int, strip: Strip) {
  spec x = cell % cells_across
  spec y = cell / cells_across

  require 0 <= cell < cell_count and strip.is_no_wider_than(2 * spacing - slack(spacing))
  require every down in -8..=8 {
    every across in -8..=8 {
      face.is_ink(x + across, y + down) != face.is_ink(x, y) or strip.has(across, down)
    }
  }

  claim too_fine(face, spacing)[cell]

  width = nib_width(spacing)
  (column, row) = furthest_cell(width, strip)
  (other_column, other_row) = (width - 1 - column, width - 1 - row)
  nib_is_wider(spacing, strip)
  prove is_in_disc(width, column, row) and is_in_disc(width, other_column, other_row)
  prove every top in -width..=1 {
    every left in -width..=1 {
      not is_one_color(face, width, x + left, y + top, face.is_ink(x, y))
    }
  } by {
    prove not (strip.has(left + column, top + row)
      and strip.has(left + other_column, top + other_row))
  }

  too_fine_unless_beside_nib(face, spacing, cell)
}

// How many cells the nib's outermost rows and columns lack at each end.
spec fn inset(width: NibWidth) -> Int {
  if width == 3 { 0 } else if width <= 6 { 1 } else { 2 }
}

// A cell of the nib that is far out toward one side of a strip. It ends the nib's outermost row or
// column.
spec fn furthest_cell(width: NibWidth, strip: Strip) -> (Int, Int) {
  claim is_in_disc(width, result.0, result.1)
  claim is_in_disc(width, width - 1 - result.0, width - 1 - result.1)

  (column, row) = if strip.across.abs() >= strip.down.abs() {
    (0, inset(width))
  } else {
    (inset(width), 0)
  }

  (
    if strip.across < 0 { width - 1 - column } else { column },
    if strip.down < 0 { width - 1 - row } else { row },
  )
}

// That cell and the one opposite are too far apart for both to be in a thin strip.
proof fn nib_is_wider(spacing: Spacing, strip: Strip) {
  spec width = nib_width(spacing)
  spec cell = furthest_cell(width, strip)

  require strip.is_no_wider_than(2 * spacing - slack(spacing))

  claim strip.across * (width - 1 - 2 * cell.0) + strip.down * (width - 1 - 2 * cell.1)
    >= strip.high - strip.low

  (more, less) =
    (max(strip.across.abs(), strip.down.abs()), min(strip.across.abs(), strip.down.abs()))
  (dots, spread) = (2 * spacing - slack(spacing), (strip.high - strip.low) * dots_per_cell)
  reach = dots_per_cell * ((width - 1) * more + (width - 1 - 2 * inset(width)) * less)
  prove more * more + less * less == strip.across * strip.across + strip.down * strip.down
  prove less * less <= less * more <= more * more
  prove dots * dots * (more * more + less * less) <= reach * reach by { cases width }
  roots_keep_order(spread, reach)
  prove reach
    == dots_per_cell
      * (strip.across * (width - 1 - 2 * cell.0) + strip.down * (width - 1 - 2 * cell.1))
}

// Whatever a cell is let off for, a whole nib of its color lies over it or right beside it.
proof fn too_fine_unless_beside_nib(face: Face, spacing: Spacing, cell: Int) {
  spec x = cell % cells_across
  spec y = cell / cells_across
  spec width = nib_width(spacing)

  require 0 <= cell < cell_count
  require every top in -width..=1 {
    every left in -width..=1 {
      not is_one_color(face, width, x + left, y + top, face.is_ink(x, y))
    }
  }

  claim too_fine(face, spacing)[cell]

  prove not has_room(face, width, x, y)
  prove every bulge in Gauge(spacing).bulges { not bulge.fits(face, x, y) } by {
    (left, top) = (bulge.nib_corner.across, bulge.nib_corner.down)
    prove holds_nib(bulge, width)
    prove not is_one_color(face, width, x + left, y + top, face.is_ink(x, y))
  }
}

proof fn roots_keep_order(small: Int, large: Int) {
  require large >= 0 and small * small <= large * large
  claim small <= large
}
