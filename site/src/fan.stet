// One fan: its stripes, trimmed to the shape of its leaf.
import ./film { Film }
import ./geometry { Point, microns_per_dot, point, polar }
import ./weave { Pattern, steps_per_degree }

pub const inner_radius = 220.0
pub const outer_radius = 1000.0
pub const half_spread = 55.0

const right_side = polar(1.0, half_spread)
const film_width = 1640
const film_height = 880

pub type Layer = back | front

// The stripes circle `pivot`, while the leaf circles the rivet. On the back fan those differ, so
// that its outline doesn't give the pivot away.
pub data Fan { pattern: Pattern, pivot: Point }

// Whether a point is on the leaf or the sticks.
pub fn is_on_fan(at: Point) -> Bool {
  at.length() <= outer_radius and at.y * right_side.x <= at.x.abs() * right_side.y
}

// The leaf is the part that has stripes.
pub fn is_on_leaf(at: Point) -> Bool { is_on_fan(at) and at.length() >= inner_radius }

pub fn Fan.to_film(self) -> Film {
  rivet = point(F64(film_width / 2), outer_radius)
  var ink = List.filled(film_width * film_height, u8(0))
  var band = 0
  for y in 0..film_height {
    for x in 0..film_width {
      at = point(F64(x) + 0.5, F64(y) + 0.5).minus(rivet)
      if not is_on_leaf(at) { continue }
      band = @band_at(at, band)
      if band % 2 == 0 { ink[y * film_width + x] = 1 }
    }
  }

  Film { width: film_width, height: film_height, rivet, ink }
}

// The band that a point of the leaf is in. The search starts from a band that is likely to be near.
fn Fan.band_at(self, at: Point, nearby_band: Int) -> Int {
  from_pivot = at.minus(@pivot)
  radius = from_pivot.length() * F64(microns_per_dot)
  steps = from_pivot.angle() * F64(steps_per_degree)
  step = steps.floor().to_int() else panic("an angle is finite")
  share = steps - F64(step)
  left = @pattern.at(step).edges[..]
  right = @pattern.at(step + 1).edges[..]
  var band = nearby_band
  while radius < between(left[band], right[band], share) { band -= 1 }
  while radius >= between(left[band + 1], right[band + 1], share) { band += 1 }
  band
}

fn between(from: Int, to: Int, share: F64) -> F64 { F64(from) + F64(to - from) * share }
