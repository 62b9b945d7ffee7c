// The record of where a pair of fans hides its two expressions.
import random
import ./geometry { Point, point }

pub type Expression = first | second

// How the front fan lies on the back one: the point of the back fan that its rivet is over, and
// how many degrees it's turned.
pub data Alignment { pivot: Point, turn: Int }

// Two expressions that are 28 degrees apart leave a garbled echo 28 degrees beyond each. These
// ranges keep the echoes at least 42 degrees out, and the whole face where the fans overlap.
type LeftTurn = Int where -22 <= it <= -14
type RightTurn = Int where 14 <= it <= 22

// The pivot is never at the back fan's rivet, which is where anyone would try first. Nor is it so
// far off that the face leaves that fan.
pub type Pivot = Point where 30.0 <= it.x.abs() <= 65.0 and 0.0 <= it.y <= 45.0

// The expressions share their pivot, so that a flick is enough to go from one to the other.
pub data Secret { pivot: Pivot, first_turn: LeftTurn, second_turn: RightTurn }

pub fn Secret.from_seed(seed: Int) -> Secret {
  claim never panics  // So every seed keeps to the ranges above.

  var rng = random.new(seed)
  side = if rng.chance(0.5) { -1.0 } else { 1.0 }
  pivot = point(side * F64(30 + rng.below(36)), F64(rng.below(46)))
  Secret { pivot, first_turn: -14 - rng.below(9), second_turn: 14 + rng.below(9) }
}

pub fn Secret.alignment(self, expression: Expression) -> Alignment {
  Alignment { pivot: @pivot, turn: if expression == :first { @first_turn } else { @second_turn } }
}

pub proof fn each_expression_has_its_own_alignment(secret: Secret) {
  claim secret.alignment(:second).turn - secret.alignment(:first).turn >= 28
}

test "a seed always gives the same secret, with a pivot that is off the rivet" (seed: Int) {
  secret = Secret.from_seed(seed)
  expect secret == Secret.from_seed(seed)
  expect 30.0 <= secret.pivot.length() <= 80.0
}
