// The target round each fan's pin. One fan's rings fill the other's gaps, so it goes dark just when
// the pins are true, however the fans are turned. Lengths are in microns from the pin.
import ./fan { Layer }

// Narrow rings make a small slip let a lot of light through.
const ring_width = 250
const rings_per_fan = 11

// Each ring is this much wider on each side, since edges that only meet leave a bright seam. Much
// more would hide a slip of 0.1 mm at the large size.
const lap = 5

// The middle is left clear, but for the spot to pierce.
pub const spot_radius = 250
const first_edge = 1000

pub data Ring { inner: Int, outer: Int }

pub fn rings_of(layer: Layer) -> List<Ring> {
  start = if layer == :back { first_edge } else { first_edge + ring_width }
  List.filled_by(rings_per_fan, i => {
    edge = start + 2 * ring_width * i
    Ring { inner: edge - lap, outer: edge + ring_width + lap }
  })
}
