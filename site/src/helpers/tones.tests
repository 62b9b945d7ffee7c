// Helpers with which tests judge how well an overlay shows a face. Their measurements are written
// out, so that a slip in the program's own can't move both sides.
import random
import ../design { Design, Films }
import ../detail { Spacing }
import ../face { Face, is_on_pad }
import ../film { Placement }
import ../geometry { Point, Pose, point }
import ../secret { Alignment }

// A place on the pad, which is given in cells, in dots from the pivot.
pub fn from_pivot(on_pad: Point) -> Point { point(4.0 * on_pad.x - 340.0, 4.0 * on_pad.y - 970.0) }

// Both faces run out to the pad's rim. Neither is symmetrical, so a flip or a swap would show.
pub fn checkered(spacing: Spacing, seed: u16) -> Design {
  first = Face.inked_where((x, y) => (x / 50 + y / 64) % 2 == 0)
  second = Face.inked_where((x, y) => ((x + y) / 70 + (x - y + 170) / 90) % 2 == 0)
  Design { first, second, spacing, seed }
}

// A pair's films as the screen lays them, with the pivot at the foot of the picture.
pub type Laid { films: read Films, back_at: Placement, front_at: Placement }

const pivot = point(1000.0, 1100.0)

pub fn Laid.new(films: Films, alignment: Alignment) -> Laid {
  back_at = films.back.placed(Pose { rivet: pivot.minus(alignment.pivot) })
  front_at = films.front.placed(Pose { rivet: pivot, tilt: F64(alignment.turn) })
  Laid { films, back_at, front_at }
}

// The point is in dots from the pivot.
pub fn Laid.is_dark(self, at: Point) -> Bool {
  (x, y) = ((pivot.x + at.x).to_int_clamped(), (pivot.y + at.y).to_int_clamped())
  @films.back.darkens(@back_at, x, y) or @films.front.darkens(@front_at, x, y)
}

// How many percent are dark under a face's ink, and under its paper.
pub data Tones { ink: F64, paper: F64 }

// Tries a point in each cell that is at least two stripes from any outline.
pub fn tones_of(face: Face, spacing: Spacing, is_dark: fn(Point) -> Bool) -> Tones {
  var rng = random.new(1), tried = [0, 0], dark = [0, 0]
  for y in 0..170 {
    for x in 0..170 {
      if not is_on_pad(x, y) or is_near_outline(face, x, y, spacing / 2) { continue }
      color = if face.is_ink(x, y) { 0 } else { 1 }
      tried[color] += 1
      if is_dark(from_pivot(point(F64(x) + rng.float(), F64(y) + rng.float()))) { dark[color] += 1 }
    }
  }

  Tones { ink: percent(dark[0], tried[0]), paper: percent(dark[1], tried[1]) }
}

pub fn is_near_outline(face: Face, x: Int, y: Int, reach: Int) -> Bool {
  any down in -reach..=reach {
    any across in -reach..=reach { face.is_ink(x + across, y + down) != face.is_ink(x, y) }
  }
}

fn percent(part: Int, whole: Int) -> F64 { 100.0 * F64(part) / F64(whole) }
