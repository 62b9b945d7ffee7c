// The line that each fan is cut out along. It's convex but for the tab, so scissors can follow it.
// Lengths are in dots.
import ./fan { Layer }
import ./geometry { Point, point, polar }

// Both fans' rims circle the pin, just outside the rim marks, so the tab sticks out at any angle.
pub const rim_radius = 1145.0

// The foot is this far below the pin, just outside the target.
pub const foot_depth = 80.0
const half_foot = 50.0

// The sides are just outside the leaf's corners, and are measured from the rivet.
const right_shoulder = point(840.0, -560.0)
const left_shoulder = point(-right_shoulder.x, right_shoulder.y)

// The tab is off to one side, where the sheet has room for it.
pub const tab_angle = 36.0
pub const tab_radius = 1280.0
const tab_rounding = 150.0

// A closed SVG path, measured from the rivet.
pub fn cutting_line(layer: Layer, pin: Point) -> Text {
  var path = "M {written(pin.plus(point(-half_foot, foot_depth)))} L {written(left_shoulder)} "
  path.add("L {written(rim_above(left_shoulder, pin))} ")
  if layer == :front {
    path.add(arc_to(pin.plus(polar(rim_radius, tab_angle - 5.0)), rim_radius))
    path.add("L {written(pin.plus(polar(tab_radius, tab_angle - 4.0)))} ")
    path.add(arc_to(pin.plus(polar(tab_radius, tab_angle + 4.0)), tab_rounding))
    path.add("L {written(pin.plus(polar(rim_radius, tab_angle + 5.0)))} ")
  }

  path.add(arc_to(rim_above(right_shoulder, pin), rim_radius))
  path + "L {written(right_shoulder)} L {written(pin.plus(point(half_foot, foot_depth)))} Z"
}

fn rim_above(shoulder: Point, pin: Point) -> Point {
  across = shoulder.x - pin.x
  point(shoulder.x, pin.y - (rim_radius * rim_radius - across * across).sqrt())
}

fn arc_to(end: Point, radius: F64) -> Text { "A {radius} {radius} 0 0 1 {written(end)} " }

fn written(at: Point) -> Text { "{at.x.round_to(2)} {at.y.round_to(2)}" }
