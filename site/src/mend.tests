import ./detail { too_fine }
import ./face { Face }
import ./geometry { point }

test "a thin line or gap is widened to two stripes, and no further" {
  is_ink = each(true, false)
  face = mended(Face.inked_where((x, y) => (40 <= x < 130 and y == 80) == is_ink), 8)
  expect face.is_ink(85, 80) == is_ink
  expect List.filled_by(40, i => face.is_ink(85, 60 + i)).count(it => it == is_ink) == 4
}

test "a bold drawing is left alone" {
  face = Face.inked_where((x, y) => 40 <= x < 60 and 70 <= y < 90)
  expect mended(face, 6) == face
}

data Scribble { from: (u8, u8), to: (u8, u8), width: u8, is_ink: Bool }

test "any scribble can be mended" (scribbles: List<Scribble>, coarseness: u8) {
  set_time_limit(120s)
  spacing = 6 + 2 * Int(coarseness % 6)
  var face = Face.blank()
  for it in scribbles {
    (from, to) = (point(F64(it.from.0), F64(it.from.1)), point(F64(it.to.0), F64(it.to.1)))
    face.stroke(from, to, F64(1 + it.width % 16), it.is_ink)
  }

  expect not too_fine(mended(face, spacing), spacing).has(true)
}
