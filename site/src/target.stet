// The target round each fan's pin. One fan's rings fill the other's gaps, so it goes dark just when
// the pins are true, however the fans are turned. Lengths are in microns from the pin, at the
// small size.
import ./fan { Layer }
import ./print_size { PrintSize }

// Narrow rings make a small slip let a lot of light through.
const ring_width = 250
const rings_per_fan = 11

// Each ring is this much wider on each side, since edges that only meet leave a bright seam. Much
// more would hide a slip of 0.1 mm at the large size.
const lap = 5

// The middle is left clear, but for the spot to pierce.
pub const spot_radius = 250
const first_edge = 1000

pub data Ring { inner: Int, outer: Int }

pub fn rings_of(layer: Layer) -> List<Ring> {
  start = if layer == :back { first_edge } else { first_edge + ring_width }
  List.filled_by(rings_per_fan, i => {
    edge = start + 2 * ring_width * i
    Ring { inner: edge - lap, outer: edge + ring_width + lap }
  })
}

spec fn is_inked(layer: Layer, radius: Int) -> Bool {
  any ring in rings_of(layer) { ring.inner <= radius <= ring.outer }
}

// The part of the target that has rings.
spec fn is_on_target(radius: Int) -> Bool { 1000 <= radius <= 6500 }

// With the pins true, a point is equally far from both at any angle.
pub proof fn true_pins_are_dark(radius: Int) {
  require is_on_target(radius)
  claim is_inked(:back, radius) or is_inked(:front, radius)
}

// Whether circles of these radii round the two pins cross, when the pins are `apart` as printed.
spec fn circles_cross(size: PrintSize, back: Int, front: Int, apart: Int) -> Bool {
  (back - front).abs() * size.percent < 100 * apart < (back + front) * size.percent
}

// With the pins from 0.1 to 12 mm apart, a clear circle of one target crosses one of the other.
pub proof fn untrue_pins_let_light_through(size: PrintSize, apart: Int) {
  require 100 <= apart <= 12_000
  claim any back: Int {
    any front: Int {
      is_on_target(back)
        and not is_inked(:back, back)
        and is_on_target(front)
        and not is_inked(:front, front)
        and circles_cross(size, back, front, apart)
    }
  }

  // These are just either side of the last edge that the two fans' rings share.
  prove not is_inked(:back, 6275) and not is_inked(:front, 6225)
}
