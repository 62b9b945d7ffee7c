// Thickens the parts of a drawing that are too fine for the stripes.
import ./detail { Gauge, NibWidth, Spacing }
import ./face { Face, cell_count, cells_across, is_on_pad }
import ./kept { Kept }
import ./lines { Line, lines_of }
import ./patches { cells_around, dot, marks_clear_of, touches }

// The cells that the nib covers, at one place.
type Stamp = List<(Int, Int)>

// Says which cells are ringed, as the face changes.
type Judge { gauge: Gauge, kept: Kept, spacing: Spacing }

fn Judge.is_kept(self, face: Face, x: Int, y: Int) -> Bool {
  @kept.covers(face, @spacing, y * cells_across + x)
}

fn Judge.is_ringed(self, face: Face, x: Int, y: Int) -> Bool {
  not @is_kept(face, x, y) and @gauge.is_too_fine(face, x, y)
}

fn Judge.ringed(self, face: Face) -> List<Bool> {
  List.filled_by(cell_count, i => @is_ringed(face, i % cells_across, i / cells_across))
}

pub fn mended(take face: Face, spacing: Spacing, kept: Kept = Kept.nothing()) -> Face {
  // No kept ink is rubbed out, and no kept gap is filled.
  claim every i in 0..cell_count {
    not kept.covers(old face, spacing, i) or result.cells[i] == (old face).cells[i]
  }

  judge = Judge { gauge: Gauge(spacing), kept, spacing }
  ringed = Face { cells: judge.ringed(face) }
  kept_area = Face.inked_where((x, y) => judge.is_kept(face, x, y))
  var untouched = area_to_spare(face, ringed, judge.gauge.width)
  make_room(edit face, edit untouched, kept_area, ringed, judge.gauge.width)
  for line in lines_of(face, Face { cells: judge.ringed(face) }, judge.gauge.width) {
    grow(edit face, judge, edit untouched, line)
  }

  // If a detail was too hemmed in to grow or go, a mark has to give way to clear the warning. What
  // was kept is the last to do so.
  for spared in [untouched, kept_area, Face.blank()] {
    face = thickened(face, judge, spared)
    if not judge.ringed(face).has(true) { break }
  }

  face
}

// This rounds off ragged edges as well, and spares no mark.
pub fn smoothed(take face: Face, spacing: Spacing) -> Face {
  judge = Judge { gauge: Gauge.strict(spacing), kept: Kept.nothing(), spacing }
  thickened(face, judge, Face.blank())
}

// Each mark that has no ring is spared. So is the room that the nib has around it, since a gap that
// was pinched there would be filled in.
fn area_to_spare(face: Face, ringed: Face, width: NibWidth) -> Face {
  marks = marks_clear_of(face, ringed)
  var spared = copy marks
  for y in 0..cells_across {
    for x in 0..cells_across {
      if marks.is_ink(x, y) or not touches(marks, x, y) { continue }
      for stamp in stamps_over(width, x, y) {
        if stamp.all(cell => face.is_ink(cell.0, cell.1) == face.is_ink(x, y)) {
          paint(edit spared, stamp, true)
        }
      }
    }
  }

  spared
}

// Spares what was kept, and clears a nib's width around it of ringed detail, which would otherwise
// be run together with it. That stops short of where a ringed line meets it, so as not to cut that.
fn make_room(edit face: Face, edit spared: Face, kept_area: Face, ringed: Face, width: NibWidth) {
  joints = Face.inked_where((x, y) => {
    kept_area.is_ink(x, y)
      and cells_around(x, y, 1)
        .any(it => ringed.is_ink(it.0, it.1) and face.is_ink(it.0, it.1) == face.is_ink(x, y))
  })

  for y in 0..cells_across {
    for x in 0..cells_across {
      if not kept_area.is_ink(x, y) { continue }
      spared.set(x, y, true)
      if cells_around(x, y, width).any(it => joints.is_ink(it.0, it.1)) { continue }
      is_ink = face.is_ink(x, y)
      for (across, down) in cells_around(x, y, width) {
        if ringed.is_ink(across, down) and not spared.is_ink(across, down) {
          face.set(across, down, not is_ink)
        }

        if face.is_ink(across, down) != is_ink { spared.set(across, down, true) }
      }
    }
  }
}

// Widens a line until it has no ring, and spares it from then on. Otherwise the ragged edge that
// this leaves on the ground would be widened in its turn, back into the line.
fn grow(edit face: Face, judge: Judge, edit spared: Face, line: Line) {
  // Widening one cell can ring another. Each stamp spares a cell that wasn't, so this has to end.
  var is_growing = true
  while is_growing {
    is_growing = false
    for (x, y) in line.cells {
      if face.is_ink(x, y) != line.is_ink or not judge.is_ringed(face, x, y) { continue }
      stamp = widen(edit face, judge.gauge.width, edit spared, x, y) else continue
      paint(edit spared, stamp, true)
      is_growing = true
    }
  }

  for (x, y) in line.cells {
    if face.is_ink(x, y) == line.is_ink and not judge.is_ringed(face, x, y) {
      spared.set(x, y, true)
    }
  }
}

fn thickened(take face: Face, judge: Judge, take spared: Face) -> Face {
  // Gaps go first, so that a light line on a dark mask is widened and not filled in.
  for is_ink in [false, true] { widen_all(edit face, judge, edit spared, is_ink) }

  // Widening one detail can pinch the next. From here on ink is only added, or else rubbed out for
  // good, so this has to end.
  loop {
    before = copy face
    for i, is_ringed in judge.ringed(face) {
      if is_ringed { face.set(i % cells_across, i / cells_across, true) }
    }

    widen_all(edit face, judge, edit spared, true)
    if face == before { return face }
  }
}

fn widen_all(edit face: Face, judge: Judge, edit spared: Face, is_ink: Bool) {
  for y in 0..cells_across {
    for x in 0..cells_across {
      if face.is_ink(x, y) == is_ink and judge.is_ringed(face, x, y) {
        _ = widen(edit face, judge.gauge.width, edit spared, x, y)
      }
    }
  }
}

// Stamps the nib over a cell, in the cell's own color. If there's no room for that, the cell is
// stamped out with the other color, for good.
fn widen(edit face: Face, width: NibWidth, edit spared: Face, x: Int, y: Int) -> Stamp? {
  (is_ink, stamps) = (face.is_ink(x, y), stamps_over(width, x, y))
  if least_change(face, spared, stamps, is_ink) is some(stamp) {
    paint(edit face, stamp, is_ink)
    return stamp
  }

  stamp = try least_change(face, spared, stamps, not is_ink)
  paint(edit face, stamp, not is_ink)
  paint(edit spared, stamp, true)
  stamp
}

// Leaves out any stamp that would change a cell that's spared or off the pad.
fn least_change(face: Face, spared: Face, stamps: [Stamp], is_ink: Bool) -> Stamp? {
  allowed = stamps.filter(
    stamp => stamp.all(
      ((x, y)) => face.is_ink(x, y) == is_ink or (is_on_pad(x, y) and not spared.is_ink(x, y))
    )
  )
  allowed.min_by(stamp => stamp.count(((x, y)) => face.is_ink(x, y) != is_ink))
}

fn paint(edit face: Face, stamp: Stamp, is_ink: Bool) {
  for (x, y) in stamp { face.set(x, y, is_ink) }
}

// Each way of setting the nib so that it covers a cell.
fn stamps_over(width: NibWidth, x: Int, y: Int) -> List<Stamp> {
  nib = dot(width)
  nib.map(tip => nib.map(cell => (x + cell.0 - tip.0, y + cell.1 - tip.1)))
}
