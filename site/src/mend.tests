import ./brushing { dab, eyes_and_mouth, ground_for, line }
import ./detail { too_fine }
import ./face { Face }
import ./geometry { point }

test "a thin line or gap is widened to two stripes, and no further" {
  is_ink = each(true, false)
  face = mended(Face.inked_where((x, y) => (40 <= x < 130 and y == 80) == is_ink), 8)
  expect face.is_ink(85, 80) == is_ink
  expect List.filled_by(40, i => face.is_ink(85, 60 + i)).count(it => it == is_ink) == 4
}

test "a bold drawing is left alone" {
  face = Face.inked_where((x, y) => 40 <= x < 60 and 70 <= y < 90)
  expect mended(face, 6) == face
}

test "a thin nose is thickened, and the eyes and mouth are exactly as they were" {
  var face = eyes_and_mouth()
  line(edit face, point(0.0, -4.0), point(0.0, 4.0), 0.8)
  after = mended(face, 8)
  expect not too_fine(after, 8).has(true)
  expect every y in 74..96 { after.is_ink(84, y) and after.is_ink(85, y) }
  expect Face.inked_where((x, y) => after.is_ink(x, y) and not (80 <= x < 90 and 70 <= y < 100))
    == eyes_and_mouth()
}

test "a thin line grows away from a bold dot that is just clear of it" {
  (side, is_ink) = (each(-1, 1), each(true, false))
  var face = ground_for(is_ink)
  line(edit face, point(0.0, -8.0), point(0.0, 8.0), 0.8, is_ink: is_ink)
  dab(edit face, point(4.0 * F64(side), 0.0), 4.0, is_ink: is_ink)
  expect too_fine(face, 8).count(it => it) == 2 * 42
  after = mended(face, 8)
  expect middle_row(after, side, is_ink) == "..####....##########.."
}

test "a thin line is cut where two bold dots leave it no room to grow" {
  is_ink = each(true, false)
  var face = ground_for(is_ink)
  line(edit face, point(0.0, -8.0), point(0.0, 8.0), 0.8, is_ink: is_ink)
  for x in [-4.0, 4.0] { dab(edit face, point(x, 0.0), 4.0, is_ink: is_ink) }
  after = mended(face, 8)
  expect not too_fine(after, 8).has(true)
  expect middle_row(after, each(-1, 1), is_ink) == "..........##########.."
  expect after.is_ink(85, 70) == is_ink and after.is_ink(85, 100) == is_ink
}

// Runs from 2 mm before the pad's middle, toward one side.
fn middle_row(face: Face, side: Int, is_ink: Bool) -> Text {
  columns = List.filled_by(22, i => if side > 0 { 80 + i } else { 89 - i })
  columns.map(x => if face.is_ink(x, 85) == is_ink { "#" } else { "." }).join("")
}

test "a hole gives way by a cell if its wall at the pad's rim can't be mended otherwise" {
  var face = ground_for(false)
  dab(edit face, point(17.779, -22.385), 6.0, is_ink: false)
  after = mended(face, 12)
  expect too_fine(face, 12).has(true) and not too_fine(after, 12).has(true)
  expect after.cells.count(it => it) == face.cells.count(it => it) + 1
}

data Scribble { from: (u8, u8), to: (u8, u8), width: u8, is_ink: Bool }

test "any scribble can be mended" (scribbles: List<Scribble>, coarseness: u8) {
  set_time_limit(120s)
  spacing = 6 + 2 * Int(coarseness % 6)
  var face = Face.blank()
  for it in scribbles {
    (from, to) = (point(F64(it.from.0), F64(it.from.1)), point(F64(it.to.0), F64(it.to.1)))
    face.stroke(from, to, F64(1 + it.width % 16), it.is_ink)
  }

  expect not too_fine(mended(face, spacing), spacing).has(true)
}
