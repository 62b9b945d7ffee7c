import ./geometry { Point, point }
import ./rig { Rig }
import ./secret { Expression, Secret }

const apart = Rig.apart(Secret.from_seed(1))

test "a loose fan is slid by its leaf and turned by its knob, and the front one is on top" {
  expect hold_at(apart, point(300.0, 400.0)) == :slide(:back)
  expect hold_at(apart, point(1000.0, 600.0)) == :slide(:front)
  expect hold_at(apart, point(1000.0, 600.0), lifted: :front) == :slide(:back)
  expect hold_at(apart, point(923.0, 87.0)) == :turn(:back)
  expect hold_at(apart, point(1077.0, 87.0)) == :turn(:front)
  expect hold_at(apart, point(100.0, 1000.0)) is none
}

test "a pinned fan is turned from anywhere but its pin" {
  expect hold_at(apart.pinned(), point(300.0, 400.0)) == :turn(:front)
  expect hold_at(apart.pinned(), apart.pivot()) == :slide(:front)
}

// The fan is at each of these turns for 200 ms, and is let go as it reaches the last.
fn origin_of(start: Rig, turns: [F64]) -> F64 {
  var grip = Grip { pointer: 1, hold: :turn(:front), start, from: Point {} }
  waypoints = List.filled_by(turns.size, i => Waypoint { turn: turns[i], time: 200.0 * F64(i) })
  for waypoint in waypoints[..waypoints.size - 1] { grip.note(waypoint) }
  F64(grip.flick_origin(waypoints[waypoints.size - 1])) / 100.0
}

test "a flick begins where the fan lately was, or at the face that the hand drew back from" {
  expect origin_of(apart.pinned(), [-34.0]) == -34.0
  expect origin_of(apart.pinned(), [-34.0, -30.0, -25.0, 5.0]) == -25.0

  (expression, outward) = each((Expression.first, -1.0), (Expression.second, 1.0))
  on_face = apart.aligned(expression)
  face = on_face.turn()
  expect origin_of(on_face, [face, face + 9.0 * outward, 0.0]) == face
  for away in [11.0 * outward, -11.0 * outward, -5.0 * outward] {
    expect origin_of(on_face, [face, face + away, 0.0]) == face + away
  }
}

expect angle_swept(Point {}, point(1.0, 1.0), point(-1.0, 1.0)).is_near(90.0, 1e-9)
