// Sheets of clear film with opaque ink, and the one rule by which two of them make a picture.
// This file knows nothing about faces, so it has no way to draw one that isn't in the films.
import ./geometry { Point, Pose, point }

const opaque: u8 = 255
const clear: u8 = 0

// A placement counts in 1/16384 of a dot, which keeps floats out of the overlay's loop.
const fraction_bits = 14

pub type Side = Int where 0 <= it <= 4096
type Ratio = Int where -16_384 <= it <= 16_384
type Offset = Int where -500_000_000 <= it <= 500_000_000

// `ink` has a byte for each dot, row by row, which is 0 where the film is clear.
pub data Film { width: Side, height: Side, rivet: Point, ink: List<u8> }
  where ink.size == width * height

pub fn Film.blank() -> Film { Film { width: 0, height: 0, rivet: Point {}, ink: [] } }

pub fn Film.is_dark(self, x: Int, y: Int) -> Bool {
  0 <= x < @width and 0 <= y < @height and @ink[y * @width + x] != 0
}

// Says which dot of a film lies over each dot of the picture.
pub type Placement { left: Offset, top: Offset, cosine: Ratio, sine: Ratio }

pub fn Film.placed(self, pose: Pose) -> Placement {
  first_dot = pose.to_fan(point(0.5, 0.5)).plus(@rivet)
  across = point(1.0, 0.0).turned(pose.tilt)
  Placement {
    left: to_fractions(first_dot.x),
    top: to_fractions(first_dot.y),
    cosine: to_fractions(across.x),
    sine: to_fractions(across.y),
  }
}

fn to_fractions(dots: F64) -> Int {
  (dots * F64(1 << fraction_bits)).round().to_int() else panic("a pose is always finite")
}

pub fn Film.darkens(self, placement: Placement, x: Side, y: Side) -> Bool {
  @is_dark(
    (placement.left + x * placement.cosine + y * placement.sine) >> fraction_bits,
    (placement.top - x * placement.sine + y * placement.cosine) >> fraction_bits,
  )
}

// Two films, one on top of the other.
pub data Stack { back: read Film, back_at: Placement, front: read Film, front_at: Placement }

// A point is dark exactly when either fan is dark there, and is otherwise wholly clear.
spec fn Stack.opacity(self, x: Side, y: Side) -> Int {
  if @back.darkens(@back_at, x, y) or @front.darkens(@front_at, x, y) { 255 } else { 0 }
}

// Paints the stack into a picture with four bytes to a pixel, of which the last is its opacity.
pub fn Stack.paint(self, edit pixels: [u8], width: Side, height: Side) {
  require pixels.size == 4 * width * height
  claim every i in 0..width * height { pixels[4 * i + 3] == @opacity(i % width, i / width) }

  // Nothing is smuggled in by tinting the ink.
  claim every i in 0..pixels.size { i % 4 == 3 or pixels[i] == (old pixels)[i] }

  for y in 0..height {
    for x in 0..width {
      invariant every i in 0..y * width + x { pixels[4 * i + 3] == @opacity(i % width, i / width) }

      is_dark = @back.darkens(@back_at, x, y) or @front.darkens(@front_at, x, y)
      at = y * width + x
      prove at / width == y and at % width == x
      pixels[4 * at + 3] = if is_dark { opaque } else { clear }
    }
  }
}
