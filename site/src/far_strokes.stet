// A proof that drawing far from a cell never makes it too fine.
part of detail

// The nib and the bulges reach ten cells at most, both across and down.
spec fn are_alike_near(one: Face, other: Face, x: Position, y: Position) -> Bool {
  every down in y - 10..=y + 10 {
    every across in x - 10..=x + 10 { one.is_ink(across, down) == other.is_ink(across, down) }
  }
}

proof fn is_alike(one: Face, other: Face, x: Position, y: Position, across: Int, down: Int) {
  require are_alike_near(one, other, x, y)
  require x - 10 <= across <= x + 10 and y - 10 <= down <= y + 10

  claim one.is_ink(across, down) == other.is_ink(across, down)
}

proof fn nib_still_fits(
  before: Face,
  after: Face,
  width: NibWidth,
  x: Position,
  y: Position,
  left: NibCorner,
  top: NibCorner,
  is_ink: Bool,
) {
  require are_alike_near(before, after, x, y) and x - width < left <= x and y - width < top <= y

  claim is_one_color(before, width, left, top, is_ink)
    == is_one_color(after, width, left, top, is_ink)

  prove every down in 0..width {
    every across in 0..width {
      before.is_ink(left + across, top + down) == after.is_ink(left + across, top + down)
    }
  } by {
    is_alike(before, after, x, y, left + across, top + down)
  }
}

pub proof fn stays_bold(before: Face, after: Face, spacing: Spacing, x: Position, y: Position) {
  spec cell = y * cells_across + x

  require are_alike_near(before, after, x, y) and not too_fine(before, spacing)[cell]

  claim not too_fine(after, spacing)[cell]

  spec gauge = Gauge(spacing)
  spec width = gauge.width
  prove is_bold(before, gauge, x, y)
  is_alike(before, after, x, y, x, y)
  prove every down in 0..width {
    every across in 0..width {
      is_one_color(before, width, x - across, y - down, before.is_ink(x, y))
        == is_one_color(after, width, x - across, y - down, before.is_ink(x, y))
    }
  } by {
    nib_still_fits(before, after, width, x, y, x - across, y - down, before.is_ink(x, y))
  }

  prove every bulge in gauge.bulges { bulge.fits(before, x, y) == bulge.fits(after, x, y) } by {
    fits_alike(bulge, before, after, x, y)
  }
}

proof fn fits_alike(bulge: Bulge, before: Face, after: Face, x: Position, y: Position) {
  require are_alike_near(before, after, x, y)

  claim bulge.fits(before, x, y) == bulge.fits(after, x, y)

  prove every it in bulge.inside + bulge.outside {
    before.is_ink(x + it.across, y + it.down) == after.is_ink(x + it.across, y + it.down)
  } by {
    is_alike(before, after, x, y, x + it.across, y + it.down)
  }
}
