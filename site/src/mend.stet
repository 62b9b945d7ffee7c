// Thickens the parts of a drawing that are too fine for the stripes.
import ./detail { Gauge, NibWidth, Spacing }
import ./face { Face, cells_across, is_in_disc, is_on_pad }

pub fn mended(take face: Face, spacing: Spacing) -> Face { thickened(face, Gauge(spacing)) }

// This rounds off ragged edges as well.
pub fn smoothed(take face: Face, spacing: Spacing) -> Face {
  thickened(face, Gauge.strict(spacing))
}

fn thickened(take face: Face, gauge: Gauge) -> Face {
  // Gaps go first, so that a light line on a dark mask is widened and not filled in.
  for is_ink in [false, true] { widen_all(edit face, gauge, is_ink) }

  // Widening one detail can pinch the next. From here on ink is only added, so this has to end.
  loop {
    before = copy face
    for i, is_fine in gauge.too_fine(face) {
      if is_fine { face.set(i % cells_across, i / cells_across, true) }
    }

    widen_all(edit face, gauge, true)
    if face == before { return face }
  }
}

fn widen_all(edit face: Face, gauge: Gauge, is_ink: Bool) {
  for y in 0..cells_across {
    for x in 0..cells_across {
      if face.is_ink(x, y) == is_ink and gauge.is_too_fine(face, x, y) {
        widen(edit face, gauge.width, x, y)
      }
    }
  }
}

// Stamps the nib over a cell, in the cell's own color, at the place where that changes least.
fn widen(edit face: Face, width: NibWidth, x: Int, y: Int) {
  is_ink = face.is_ink(x, y)
  nib = nib_cells(width)
  stamps = nib.map(tip => nib.map(cell => (x + cell.0 - tip.0, y + cell.1 - tip.1)))
  allowed = stamps.filter(stamp => not is_ink or stamp.all(cell => is_on_pad(cell.0, cell.1)))
  best = allowed.min_by(stamp => stamp.count(cell => face.is_ink(cell.0, cell.1) != is_ink))
    else panic("the nib reaches every cell of the pad")
  for cell in best { face.set(cell.0, cell.1, is_ink) }
}

fn nib_cells(width: NibWidth) -> List<(Int, Int)> {
  square = List.filled_by(width * width, i => (i % width, i / width))
  square.filter(cell => is_in_disc(width, cell.0, cell.1))
}
