// Points and poses. Lengths are in dots, and a dot prints at a tenth of a millimeter. y runs down,
// and angles are in degrees, clockwise from straight up.

pub const dots_per_millimeter = 10
pub const microns_per_dot = 100

pub data Point { x: F64 = 0.0, y: F64 = 0.0 }

pub fn point(x: F64, y: F64) -> Point { Point { x, y } }

pub fn polar(radius: F64, angle: F64) -> Point { point(0.0, -radius).turned(angle) }

pub fn Point.plus(self, other: Point) -> Point { point(@x + other.x, @y + other.y) }

pub fn Point.minus(self, other: Point) -> Point { point(@x - other.x, @y - other.y) }

pub fn Point.times(self, factor: F64) -> Point { point(@x * factor, @y * factor) }

pub fn Point.length(self) -> F64 { (@x * @x + @y * @y).sqrt() }

pub fn Point.distance_to(self, other: Point) -> F64 { @minus(other).length() }

pub fn Point.angle(self) -> F64 { @x.atan2(-@y).to_degrees() }

// The point that is `share` of the way from this one to `other`.
pub fn Point.toward(self, other: Point, share: F64) -> Point {
  @plus(other.minus(self).times(share))
}

pub fn Point.turned(self, angle: F64) -> Point {
  (sine, cosine) = (angle.to_radians().sin(), angle.to_radians().cos())
  point(@x * cosine - @y * sine, @x * sine + @y * cosine)
}

// Where a fan lies. A fan's own points are measured from its rivet, with the fan upright.
pub data Pose { rivet: Point, tilt: F64 = 0.0 }

pub fn Pose.to_stage(self, on_fan: Point) -> Point { on_fan.turned(@tilt).plus(@rivet) }

pub fn Pose.to_fan(self, on_stage: Point) -> Point { on_stage.minus(@rivet).turned(-@tilt) }

expect polar(2.0, 90.0).distance_to(point(2.0, 0.0)) < 1e-9
expect point(-1.0, -1.0).angle().is_near(-45.0, 1e-9)

test "a pose carries a point to the stage and back" {
  pose = Pose { rivet: point(100.0, 50.0), tilt: 90.0 }
  expect pose.to_stage(point(1.0, -10.0)).distance_to(point(110.0, 51.0)) < 1e-9
  expect pose.to_fan(point(110.0, 51.0)).distance_to(point(1.0, -10.0)) < 1e-9
}
