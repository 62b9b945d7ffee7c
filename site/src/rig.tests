import ./geometry { Pose, point }
import ./secret { Secret }

const apart = Rig.apart(Secret { pivot: point(60.0, 40.0), first_turn: -15, second_turn: 20 })

fn pinned_at(degrees: F64) -> Rig { Rig { ..apart, hinge: :pinned(to_ticks(degrees)) } }

test "the pin drops in near the pivot, and not at the back fan's rivet" {
  to_pivot = apart.pivot().minus(apart.pose(:front).rivet)
  expect apart.slid(:front, to_pivot.plus(point(17.0, 0.0))).hinge == :pinned(-3400)
  expect apart.slid(:back, to_pivot.times(-1.0)).hinge == :pinned(-3400)
  expect not apart.slid(:front, to_pivot.plus(point(19.0, 0.0))).is_pinned()
  expect not apart.slid(:front, point(-760.0, 0.0)).is_pinned()
}

test "the pivot can be reached wherever the back fan is pushed" (x: i16, y: i16, tilt: i8) {
  rig = apart.turned(:back, F64(tilt)).slid(:back, point(F64(x), F64(y)))
  expect rig.slid(:front, rig.pivot().minus(rig.pose(:front).rivet)).is_pinned()
}

test "the right turn at the wrong pivot shows nothing" {
  rig = apart.turned(:front, 19.0)
  expect rig.turn() == -15.0 and rig.showing() is none
}

test "a face holds the fan, but a whole degree frees it" {
  rig = pinned_at(-30.0).turned(:front, 14.4)
  expect rig.showing() == :first and rig.turn() == -15.0
  expect rig.turned(:front, 1.0).turn() == -14.0
  expect rig.turned(:front, 500.0).turn() == 36.0
}

test "a flick stops at the first face on its way, or runs out" {
  expect pinned_at(-16.0).flicked(-1600, 3600).showing() == :first
  expect pinned_at(-13.0).flicked(-1300, 3600).showing() == :second
  expect pinned_at(21.0).flicked(2100, -3600).showing() == :second
  expect pinned_at(-10.0).flicked(-1000, 1000).turn() == 0.0
  expect pinned_at(18.0).flicked(1800, 0).showing() == :second
}

test "a flick comes back to the first face that the hand passed, but not to the one it left" {
  expect pinned_at(30.0).flicked(-1500, 500).showing() == :second
  expect pinned_at(30.0).flicked(-3000, 500).showing() == :first
  expect pinned_at(-30.0).flicked(2000, -500).showing() == :first
  expect pinned_at(-5.0).flicked(-1500, 500).turn() == 0.0
  expect pinned_at(30.0).flicked(-1500, 0).turn() == 30.0
}

test "a centered pair lies at the recorded alignment" {
  rig = apart.aligned(:second).centered()
  expect rig.pose(:back) == Pose { rivet: point(940.0, 1050.0), tilt: 0.0 }
  expect rig.pose(:front) == Pose { rivet: point(1000.0, 1090.0), tilt: 20.0 }
}
