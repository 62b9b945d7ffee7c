// Thickens the parts of a drawing that are too fine for the stripes.
import ./detail { Gauge, NibWidth, Spacing }
import ./face { Face, cells_across, is_in_disc, is_on_pad }
import ./patches { marks_clear_of, touches }

// The cells that the nib covers, at one place.
type Stamp = List<(Int, Int)>

pub fn mended(take face: Face, spacing: Spacing) -> Face {
  gauge = Gauge(spacing)
  spared = area_to_spare(face, gauge)
  careful = thickened(face, gauge, spared)

  // If a detail was too hemmed in to grow or go, a mark has to give way to clear the warning.
  if gauge.too_fine(careful).has(true) { thickened(careful, gauge, Face.blank()) } else { careful }
}

// This rounds off ragged edges as well, and spares no mark.
pub fn smoothed(take face: Face, spacing: Spacing) -> Face {
  thickened(face, Gauge.strict(spacing), Face.blank())
}

// Each mark that has no ring is spared. So is the room that the nib has around it, since a gap that
// was pinched there would be filled in.
fn area_to_spare(face: Face, gauge: Gauge) -> Face {
  marks = marks_clear_of(face, Face { cells: gauge.too_fine(face) })
  var spared = copy marks
  for y in 0..cells_across {
    for x in 0..cells_across {
      if marks.is_ink(x, y) or not touches(marks, x, y) { continue }
      for stamp in stamps_over(gauge.width, x, y) {
        if stamp.all(cell => face.is_ink(cell.0, cell.1) == face.is_ink(x, y)) {
          paint(edit spared, stamp, true)
        }
      }
    }
  }

  spared
}

fn thickened(take face: Face, gauge: Gauge, take spared: Face) -> Face {
  // Gaps go first, so that a light line on a dark mask is widened and not filled in.
  for is_ink in [false, true] { widen_all(edit face, gauge, edit spared, is_ink) }

  // Widening one detail can pinch the next. From here on ink is only added, or else rubbed out for
  // good, so this has to end.
  loop {
    before = copy face
    for i, is_fine in gauge.too_fine(face) {
      if is_fine { face.set(i % cells_across, i / cells_across, true) }
    }

    widen_all(edit face, gauge, edit spared, true)
    if face == before { return face }
  }
}

fn widen_all(edit face: Face, gauge: Gauge, edit spared: Face, is_ink: Bool) {
  for y in 0..cells_across {
    for x in 0..cells_across {
      if face.is_ink(x, y) == is_ink and gauge.is_too_fine(face, x, y) {
        widen(edit face, gauge.width, edit spared, x, y)
      }
    }
  }
}

// Stamps the nib over a cell, in the cell's own color. Ink that has no room for that is rubbed out.
fn widen(edit face: Face, width: NibWidth, edit spared: Face, x: Int, y: Int) {
  (is_ink, stamps) = (face.is_ink(x, y), stamps_over(width, x, y))
  if least_change(face, spared, stamps, is_ink) is some(stamp) {
    paint(edit face, stamp, is_ink)
  } else if is_ink and least_change(face, spared, stamps, false) is some(stamp) {
    paint(edit face, stamp, false)
    paint(edit spared, stamp, true)
  }
}

// Leaves out any stamp that would change a cell that's spared or off the pad.
fn least_change(face: Face, spared: Face, stamps: [Stamp], is_ink: Bool) -> Stamp? {
  allowed = stamps.filter(
    stamp => stamp.all(
      ((x, y)) => face.is_ink(x, y) == is_ink or (is_on_pad(x, y) and not spared.is_ink(x, y))
    )
  )
  allowed.min_by(stamp => stamp.count(((x, y)) => face.is_ink(x, y) != is_ink))
}

fn paint(edit face: Face, stamp: Stamp, is_ink: Bool) {
  for (x, y) in stamp { face.set(x, y, is_ink) }
}

// Each way of setting the nib so that it covers a cell.
fn stamps_over(width: NibWidth, x: Int, y: Int) -> List<Stamp> {
  square = List.filled_by(width * width, i => (i % width, i / width))
  nib = square.filter(cell => is_in_disc(width, cell.0, cell.1))
  nib.map(tip => nib.map(cell => (x + cell.0 - tip.0, y + cell.1 - tip.1)))
}
