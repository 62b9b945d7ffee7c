// Measurements, as the page and the printed sheet write them.
import ./geometry { Point, dots_per_millimeter, point }

pub fn millimeters(dots: F64) -> Text { "{(dots / F64(dots_per_millimeter)).to_fixed(1)} mm" }

// With as many places as it needs.
pub fn exact_millimeters(microns: Int) -> Text { "{F64(microns) / 1000.0} mm" }

pub fn describe_turn(degrees: F64) -> Text {
  size = degrees.abs().round_to(1)
  if size == 0.0 { "0°" } else { "{size}° {side(degrees)}" }
}

// A pivot is measured from the middle of the medallion, and is never above it.
pub fn describe_pivot(pivot: Point) -> Text {
  "{millimeters(pivot.x.abs())} {side(pivot.x)}, {millimeters(pivot.y)} down"
}

fn side(amount: F64) -> Str {
  if amount < 0.0 { "left" } else { "right" }
}

expect [-17.0, -0.04, 2.26].map(describe_turn) == ["17° left", "0°", "2.3° right"]
expect [102_000, 900, 220].map(exact_millimeters) == ["102 mm", "0.9 mm", "0.22 mm"]
expect describe_pivot(point(-33.0, 11.0)) == "3.3 mm left, 1.1 mm down"
