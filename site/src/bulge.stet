// The ways that the edge of a bold round mark can look, from one of the cells on it.
//
// Square cells make a round edge ragged. Here and there one stands out where the nib can't reach
// it, though the mark is much wider than the nib.
import ./face { Face, cells_across }
import ./geometry { Point, point, polar }

// A bulge is this many cells wider than the nib. That's half a cell less than the smallest brush
// that has to pass, so that one of these directions fits however its mark lies on the cells.
const extra_width = 1.5
const directions = 180

const reach = 10
type Distance = Int where -reach <= it <= reach
pub data Offset { across: Distance, down: Distance }

pub type Position = Int where 0 <= it < cells_across

// `inside` is a round dot whose edge runs through the cell, and `outside` is what lies just beyond
// that edge. Without `outside`, a bulge would also fit the mouth of a narrow gap. `nib_corner`
// is where the nib's top left corner goes, for it to lie wholly in the dot.
pub type Bulge {
  pub readonly inside: List<Offset>,
  pub readonly outside: List<Offset>,
  pub readonly nib_corner: Offset,
}

pub fn bulges_for(nib_width: Int) -> List<Bulge> {
  List.filled_by(directions, i => bulge_toward(polar(1.0, F64(i * 360 / directions)), nib_width))
}

fn bulge_toward(outward: Point, nib_width: Int) -> Bulge {
  radius = (F64(nib_width) + extra_width) / 2.0
  corner = outward.times(-radius).minus(point(0.5, 0.5).times(F64(nib_width - 1)))
  var bulge = Bulge { inside: [], outside: [], nib_corner: nearest_offset(corner) }
  for down in -reach..=reach {
    for across in -reach..=reach {
      squared_distance = F64(across * across + down * down)
      beyond = F64(across) * outward.x + F64(down) * outward.y
      if squared_distance <= -2.0 * radius * beyond { bulge.inside.push(Offset { across, down }) }
      if squared_distance <= 5.0 and beyond > 0.6 { bulge.outside.push(Offset { across, down }) }
    }
  }

  bulge
}

fn nearest_offset(at: Point) -> Offset {
  Offset {
    across: at.x.round().to_int_clamped(-reach, reach),
    down: at.y.round().to_int_clamped(-reach, reach),
  }
}

pub fn Bulge.covers(self, across: Int, down: Int) -> Bool {
  @inside.any(it => it.across == across and it.down == down)
}

pub fn Bulge.fits(self, face: Face, x: Position, y: Position) -> Bool {
  is_ink = face.is_ink(x, y)
  @outside.all(it => face.is_ink(x + it.across, y + it.down) != is_ink)
    and @inside.all(it => face.is_ink(x + it.across, y + it.down) == is_ink)
}
