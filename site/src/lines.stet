// Tells the lines of a drawing from the ground that they lie on, whichever color each is.
import ./area { Area, Patch }
import ./detail { NibWidth }
import ./face { Face, cells_across }
import ./patches { dot, is_near_outline, patches_of, with_shoulders }

// A brush this many cells wider than the nib is never too fine, however ragged its edge.
const bold_margin = 3

// Its cells are in rows from the top.
pub data Line { is_ink: Bool, cells: Patch }

// The slender parts of a face, in the order in which they should be given room. Thin ones come
// first, so a slit comes before its walls. Of those, a separate mark comes before a gap beside it
// that opens onto the ground. Then it's the longest outline, so a V comes before its wedge.
pub fn lines_of(face: Face, ringed: Area, width: NibWidth) -> List<Line> {
  area = with_shoulders(face, narrower_than(face, width + bold_margin), width)
  joins = with_shoulders(face, Area.whole_pad().without(area), 1)
  ranked = patches_of(face, area).sorted_by(line => {
    is_thin = 2 * line.count(((x, y)) => ringed.has(x, y)) > line.size
    is_joined = line.any(((x, y)) => joins.has(x, y))
    (not is_thin, is_thin and is_joined, -line.count(((x, y)) => is_near_outline(face, x, y, 1)))
  })

  ranked.map(line => Line {
    is_ink: face.is_ink(line[0].0, line[0].1),
    cells: line.sorted_by(((x, y)) => (y, x)),
  })
}

// The area that a round dot can't cover without also covering the other color.
fn narrower_than(face: Face, width: Int) -> Area {
  var area = Area.whole_pad()
  cells = dot(width)
  for top in -width..cells_across {
    for left in -width..cells_across {
      is_ink = face.is_ink(left + width / 2, top + width / 2)
      if cells.all(((x, y)) => face.is_ink(left + x, top + y) == is_ink) {
        for (x, y) in cells { area.remove(left + x, top + y) }
      }
    }
  }

  area
}
