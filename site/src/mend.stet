// Thickens the parts of a drawing that are too fine for the stripes.
import ./area { Area, Patch }
import ./detail { Gauge, NibWidth, Spacing }
import ./face { Face, cell_count, cells_across, is_on_pad }
import ./kept { Kept }
import ./lines { Line, lines_of }
import ./patches { cells_around, dot, marks_clear_of, with_shoulders }

// Says which cells are ringed as the face changes, and sees that no kept cell is changed.
type Judge { gauge: Gauge, kept: Area }

fn Judge.is_ringed(self, face: Face, x: Int, y: Int) -> Bool {
  not @kept.has(x, y) and @gauge.is_too_fine(face, x, y)
}

fn Judge.ringed(self, face: Face) -> Area {
  Area {
    cells: List.filled_by(cell_count, i => @is_ringed(face, i % cells_across, i / cells_across)),
  }
}

// Every change to the face is made here.
fn Judge.set(self, edit face: Face, x: Int, y: Int, is_ink: Bool) {
  claim @allows(old face, face)

  if not @kept.has(x, y) { face.set(x, y, is_ink) }
}

spec fn Judge.allows(self, before: Face, after: Face) -> Bool {
  every i in 0..cell_count { not @kept.cells[i] or after.cells[i] == before.cells[i] }
}

pub fn mended(take face: Face, spacing: Spacing, kept: Kept = Kept.nothing()) -> Face {
  // No kept ink is rubbed out, and no kept gap is filled.
  claim every i in 0..cell_count {
    not kept.covers(old face, spacing, i) or result.cells[i] == (old face).cells[i]
  }

  kept_area = Area { cells: List.filled_by(cell_count, i => kept.covers(face, spacing, i)) }
  judge = Judge { gauge: Gauge(spacing), kept: kept_area }
  (ringed, width) = (judge.ringed(face), judge.gauge.width)

  // The bold roots that join what was kept to the rest of its mark are spared throughout.
  roots = with_shoulders(face, judge.kept, width).without(ringed)
  var spared = area_to_spare(face, ringed, width).union(roots)
  make_room(edit face, judge, edit spared, ringed)
  for line in lines_of(face, judge.ringed(face), width) {
    invariant judge.allows(old face, face)

    grow(edit face, judge, edit spared, line)
  }

  thicken(edit face, judge, spared)

  // If a detail was too hemmed in to grow or go, a mark has to give way to clear the warning. What
  // was kept never does, so a ring may stay.
  left = judge.ringed(face)
  if not left.is_empty() { thicken(edit face, judge, roots.without(left)) }
  face
}

// This rounds off ragged edges as well, and spares no mark.
pub fn smoothed(take face: Face, spacing: Spacing) -> Face {
  thicken(edit face, Judge { gauge: Gauge.strict(spacing), kept: Area.empty() }, Area.empty())
  face
}

// Each mark that has no ring is spared. So is the room that the nib has around it, since a gap that
// was pinched there would be filled in.
fn area_to_spare(face: Face, ringed: Area, width: NibWidth) -> Area {
  marks = marks_clear_of(face, ringed)
  var spared = copy marks
  for y in 0..cells_across {
    for x in 0..cells_across {
      if marks.has(x, y) or not marks.touches(x, y) { continue }
      for stamp in stamps_over(width, x, y) {
        if stamp.all(cell => face.is_ink(cell.0, cell.1) == face.is_ink(x, y)) {
          spared.add_all(stamp)
        }
      }
    }
  }

  spared
}

// Clears a nib's width around what was kept of ringed detail, which would otherwise be run together
// with it. That stops short of where a ringed line meets it, so as not to cut that.
fn make_room(edit face: Face, judge: Judge, edit spared: Area, ringed: Area) {
  claim judge.allows(old face, face)

  width = judge.gauge.width
  joints = Area.on_pad_where((x, y) => {
    judge.kept.has(x, y)
      and cells_around(x, y, 1)
        .any(it => ringed.has(it.0, it.1) and face.is_ink(it.0, it.1) == face.is_ink(x, y))
  })

  for y in 0..cells_across {
    for x in 0..cells_across {
      if not judge.kept.has(x, y) { continue }
      if cells_around(x, y, width).any(it => joints.has(it.0, it.1)) { continue }
      is_ink = face.is_ink(x, y)
      for (across, down) in cells_around(x, y, width) {
        if ringed.has(across, down) and not spared.has(across, down) {
          judge.set(edit face, across, down, not is_ink)
        }

        if face.is_ink(across, down) != is_ink { spared.add(across, down) }
      }
    }
  }
}

// Widens a line until it has no ring, and spares it from then on. Otherwise the ragged edge that
// this leaves on the ground would be widened in its turn, back into the line.
fn grow(edit face: Face, judge: Judge, edit spared: Area, line: Line) {
  claim judge.allows(old face, face)

  // Widening one cell can ring another. Each stamp spares a cell that wasn't, so this has to end.
  var is_growing = true
  while is_growing {
    is_growing = false
    for (x, y) in line.cells {
      if face.is_ink(x, y) != line.is_ink or not judge.is_ringed(face, x, y) { continue }
      stamp = widen(edit face, judge, edit spared, x, y) else continue
      spared.add_all(stamp)
      is_growing = true
    }
  }

  for (x, y) in line.cells {
    if face.is_ink(x, y) == line.is_ink and not judge.is_ringed(face, x, y) { spared.add(x, y) }
  }
}

fn thicken(edit face: Face, judge: Judge, take spared: Area) {
  claim judge.allows(old face, face)

  // Gaps go first, so that a light line on a dark mask is widened and not filled in.
  for is_ink in [false, true] { widen_all(edit face, judge, edit spared, is_ink) }

  // Widening one detail can pinch the next. From here on ink is only added, or else rubbed out for
  // good, so this has to end.
  loop {
    before = copy face
    for i, is_ringed in judge.ringed(face).cells {
      if is_ringed {
        judge.set(edit face, i % cells_across, i / cells_across, true)
      }
    }

    widen_all(edit face, judge, edit spared, true)
    if face == before { return }
  }
}

fn widen_all(edit face: Face, judge: Judge, edit spared: Area, is_ink: Bool) {
  claim judge.allows(old face, face)

  for y in 0..cells_across {
    for x in 0..cells_across {
      if face.is_ink(x, y) == is_ink and judge.is_ringed(face, x, y) {
        _ = widen(edit face, judge, edit spared, x, y)
      }
    }
  }
}

// Patchs the nib over a cell, in the cell's own color. If there's no room for that, the cell is
// stamped out with the other color, for good.
fn widen(edit face: Face, judge: Judge, edit spared: Area, x: Int, y: Int) -> Patch? {
  claim judge.allows(old face, face)

  (is_ink, stamps) = (face.is_ink(x, y), stamps_over(judge.gauge.width, x, y))
  if least_change(face, judge, spared, stamps, is_ink) is some(stamp) {
    paint(edit face, judge, stamp, is_ink)
    return stamp
  }

  stamp = try least_change(face, judge, spared, stamps, not is_ink)
  paint(edit face, judge, stamp, not is_ink)
  spared.add_all(stamp)
  stamp
}

// Leaves out any stamp that would change a cell that's kept, spared or off the pad.
fn least_change(face: Face, judge: Judge, spared: Area, stamps: [Patch], is_ink: Bool) -> Patch? {
  allowed = stamps.filter(stamp => stamp.all(((x, y)) => {
    face.is_ink(x, y) == is_ink
      or (is_on_pad(x, y) and not judge.kept.has(x, y) and not spared.has(x, y))
  }))

  allowed.min_by(stamp => stamp.count(((x, y)) => face.is_ink(x, y) != is_ink))
}

fn paint(edit face: Face, judge: Judge, stamp: Patch, is_ink: Bool) {
  claim judge.allows(old face, face)

  for (x, y) in stamp { judge.set(edit face, x, y, is_ink) }
}

// Each way of setting the nib so that it covers a cell.
fn stamps_over(width: NibWidth, x: Int, y: Int) -> List<Patch> {
  nib = dot(width)
  nib.map(tip => nib.map(cell => (x + cell.0 - tip.0, y + cell.1 - tip.1)))
}
