// `mended` is the "Thicken" button. It clears a face's rings in four passes:
//
// 1. `clear_around_kept` takes away ringed detail that crowds a kept one, so that the two aren't
//    run together.
// 2. `grow_line` widens each line in its turn, whether it's inked or carved.
// 3. `sweep_up` goes over the whole pad for what is still ringed, such as the wedge in a V.
// 4. If any ring is left, `sweep_up` runs again, and this time a bold mark may give way.
//
// They work by stamping the nib over ringed cells, which is in workpiece.stet.
import ./area { Area }
import ./detail { Gauge, NibWidth, Spacing }
import ./face { Face, cell_count, cells_across }
import ./kept_cells { KeptCells }
import ./lines { Line, lines_of }
import ./patches { cells_around, marks_clear_of, with_shoulders }
import ./workpiece { Workpiece, nib_places }

pub fn mended(face: Face, spacing: Spacing, kept: KeptCells = KeptCells.nothing()) -> Face {
  // No kept ink is rubbed out, and no kept gap is filled.
  claim every i in 0..cell_count {
    not kept.covers(face, spacing, i) or result.cells[i] == face.cells[i]
  }

  kept_area = Area { cells: List.filled_by(cell_count, i => kept.covers(face, spacing, i)) }
  var work = Workpiece(face, Gauge(spacing), kept_area)
  (ringed, width) = (work.ringed(), work.gauge.width)

  // Roots are the bold cells that join a kept detail to the rest of its mark.
  roots = with_shoulders(face, kept_area, width).without(ringed)
  work.spared = bold_marks_with_room(face, ringed, width).union(roots)

  clear_around_kept(edit work, ringed)
  for line in lines_of(work.face, work.ringed(), width) { grow_line(edit work, line) }
  sweep_up(edit work)

  // What is left was too hemmed in to grow or go. Kept detail and its roots still don't give way,
  // so a ring may stay.
  left = work.ringed()
  if not left.is_empty() {
    work.spared = roots.without(left)
    sweep_up(edit work)
  }

  work.face
}

// For the masks that come with the page. This is `sweep_up` alone, with nothing kept or spared, and
// it rounds off ragged edges as well.
pub fn smoothed(face: Face, spacing: Spacing) -> Face {
  var work = Workpiece(face, Gauge.strict(spacing), Area.empty())
  sweep_up(edit work)
  work.face
}

// Each mark that has no ring, and the room that the nib has around it, since a gap that was pinched
// there would be filled in.
fn bold_marks_with_room(face: Face, ringed: Area, width: NibWidth) -> Area {
  marks = marks_clear_of(face, ringed)
  var area = copy marks
  for y in 0..cells_across {
    for x in 0..cells_across {
      if marks.has(x, y) or not marks.touches(x, y) { continue }
      for place in nib_places(width, x, y) {
        if place.all(it => face.is_ink(it.0, it.1) == face.is_ink(x, y)) { area.add_all(place) }
      }
    }
  }

  area
}

// Clears ringed detail from a nib's width around what is kept, and spares that ground. It stops
// short of each joint, where a ringed line meets a kept one, so as not to cut the line there.
fn clear_around_kept(edit work: Workpiece, ringed: Area) {
  width = work.gauge.width
  joints = Area.on_pad_where((x, y) => {
    work.kept.has(x, y)
      and cells_around(x, y, 1).any(
        it => ringed.has(it.0, it.1) and work.face.is_ink(it.0, it.1) == work.face.is_ink(x, y)
      )
  })

  for y in 0..cells_across {
    for x in 0..cells_across {
      if not work.kept.has(x, y) { continue }
      if cells_around(x, y, width).any(it => joints.has(it.0, it.1)) { continue }
      is_ink = work.face.is_ink(x, y)
      for (across, down) in cells_around(x, y, width) {
        if ringed.has(across, down) and not work.spared.has(across, down) {
          work.set(across, down, not is_ink)
        }

        if work.face.is_ink(across, down) != is_ink { work.spared.add(across, down) }
      }
    }
  }
}

// Widens a line until it has no ring, and spares it from then on. Otherwise the ragged edge that
// this leaves on the ground would be widened in its turn, back into the line.
fn grow_line(edit work: Workpiece, line: Line) {
  // Stamping one cell can ring another. Each stamp spares a cell that wasn't, so this has to end.
  var is_growing = true
  while is_growing {
    is_growing = false
    for (x, y) in line.cells {
      if work.face.is_ink(x, y) != line.is_ink or not work.is_ringed(x, y) { continue }
      stamped = work.stamp(x, y) else continue
      work.spared.add_all(stamped)
      is_growing = true
    }
  }

  for (x, y) in line.cells {
    if work.face.is_ink(x, y) == line.is_ink and not work.is_ringed(x, y) { work.spared.add(x, y) }
  }
}

// Clears rings in rows from the top, with no regard to what is a line and what is its ground.
fn sweep_up(edit work: Workpiece) {
  // Each gap gets its one chance to widen before any ink does. The masks that come with the page
  // owe their cells to this order.
  for is_ink in [false, true] { stamp_each_ringed(edit work, is_ink) }

  // Widening one detail can pinch the next, so a gap that's still ringed is filled in. From here on
  // ink is only added, or else rubbed out for good, so this has to end.
  loop {
    before = copy work.face
    for i, is_ringed in work.ringed().cells {
      if is_ringed { work.set(i % cells_across, i / cells_across, true) }
    }

    stamp_each_ringed(edit work, true)
    if work.face == before { return }
  }
}

fn stamp_each_ringed(edit work: Workpiece, is_ink: Bool) {
  for y in 0..cells_across {
    for x in 0..cells_across {
      if work.face.is_ink(x, y) == is_ink and work.is_ringed(x, y) { _ = work.stamp(x, y) }
    }
  }
}
