// Tells the lines of a drawing from the ground that they lie on, whichever color each is.
import ./area { Area, Patch }
import ./detail { NibWidth }
import ./face { Face, cells_across }
import ./patches { dot, is_near_outline, patches_of, with_shoulders }

// A brush this many cells wider than the nib is never too fine, however ragged its edge.
const bold_margin = 3

// Its cells are in rows from the top.
pub data Line { is_ink: Bool, cells: Patch }

// Lines are given room in this order. Thin ones, which are mostly ringed, come first, so a slit
// comes before its walls. A joined one runs on into something bolder of its own color, so a
// separate mark comes before a gap beside it that opens onto the ground.
type Kind = thin_and_separate | thin_and_joined | thick

// The slender parts of a face, in the order in which they should be given room. Among lines of one
// kind the longest outline comes first, so a V comes before its wedge.
pub fn lines_of(face: Face, ringed: Area, width: NibWidth) -> List<Line> {
  slender = with_shoulders(face, narrower_than(face, width + bold_margin), width)
  joins = with_shoulders(face, Area.on_pad_where((x, y) => not slender.has(x, y)), 1)
  in_order = patches_of(face, slender)
    .sorted_by(line => (Int(kind_of(line, ringed, joins)), -outline_length(face, line)))

  in_order.map(line => Line {
    is_ink: face.is_ink(line[0].0, line[0].1),
    cells: line.sorted_by(((x, y)) => (y, x)),
  })
}

fn kind_of(line: Patch, ringed: Area, joins: Area) -> Kind {
  is_thin = 2 * line.count(((x, y)) => ringed.has(x, y)) > line.size
  if not is_thin { return :thick }
  if line.any(((x, y)) => joins.has(x, y)) { :thin_and_joined } else { :thin_and_separate }
}

fn outline_length(face: Face, line: Patch) -> Int {
  line.count(((x, y)) => is_near_outline(face, x, y, 1))
}

// The area that a round dot can't cover without also covering the other color.
fn narrower_than(face: Face, width: Int) -> Area {
  var area = Area.whole_pad()
  cells = dot(width)
  for top in -width..cells_across {
    for left in -width..cells_across {
      is_ink = face.is_ink(left + width / 2, top + width / 2)
      if cells.all(((x, y)) => face.is_ink(left + x, top + y) == is_ink) {
        for (x, y) in cells { area.remove(left + x, top + y) }
      }
    }
  }

  area
}
