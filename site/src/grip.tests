import ./geometry { Point, point }
import ./rig { Rig }
import ./secret { Secret }

const apart = Rig.apart(Secret.from_seed(1))

test "a loose fan is slid by its leaf and turned by its knob, and the front one is on top" {
  expect hold_at(apart, point(300.0, 400.0)) == :slide(:back)
  expect hold_at(apart, point(1000.0, 600.0)) == :slide(:front)
  expect hold_at(apart, point(1000.0, 600.0), lifted: :front) == :slide(:back)
  expect hold_at(apart, point(923.0, 87.0)) == :turn(:back)
  expect hold_at(apart, point(1077.0, 87.0)) == :turn(:front)
  expect hold_at(apart, point(100.0, 1000.0)) is none
}

test "a pinned fan is turned from anywhere but its pin" {
  expect hold_at(apart.pinned(), point(300.0, 400.0)) == :turn(:front)
  expect hold_at(apart.pinned(), apart.pivot()) == :slide(:front)
}

expect angle_swept(Point {}, point(1.0, 1.0), point(-1.0, 1.0)).is_near(90.0, 1e-9)
