// The proof that no part of a face falls off either fan. It's a near thing: the pad reaches almost
// 33 degrees from upright, the front fan turns by up to 22, and its leaf reaches 55.
import ./face { cells_across, dots_per_cell, is_on_pad }
import ./fan { is_on_leaf }
import ./geometry { Point, point }
import ./secret { Expression, Pivot, Secret }
import ./shading { pad_corner }

type Dot = Int where 0 <= it < cells_across * dots_per_cell

// At each recorded alignment, the middle of every dot of the pad lies on both leaves.
pub proof fn pad_is_on_both_leaves(secret: Secret, expression: Expression, x: Dot, y: Dot) {
  spec from_pivot = pad_corner.plus(point(F64(x) + 0.5, F64(y) + 0.5))
  spec alignment = secret.alignment(expression)

  require is_on_pad(x / dots_per_cell, y / dots_per_cell)

  claim is_on_leaf(from_pivot.plus(alignment.pivot))
  claim is_on_leaf(from_pivot.turned(-F64(alignment.turn)))

  pad_is_in_sector(x, y)
  sector_is_on_back(from_pivot, secret.pivot)
  turns_are_gentle()
  sector_is_on_front(from_pivot, -F64(alignment.turn))
}

// A slice around the pivot that holds the pad. 0.648 is the tangent of just under 33 degrees.
spec fn is_in_sector(at: Point) -> Bool {
  -973.0 <= at.y <= -287.0
    and at.x.abs() <= 343.0
    and at.x.abs() <= -0.648 * at.y
    and at.x * at.x + at.y * at.y <= 973.0 * 973.0
}

proof fn pad_is_in_sector(x: Dot, y: Dot) {
  require is_on_pad(x / dots_per_cell, y / dots_per_cell)
  claim is_in_sector(pad_corner.plus(point(F64(x) + 0.5, F64(y) + 0.5)))

  // The same in whole half dots, with one to spare for rounding.
  prove 1000 * (2 * x - 679).abs() <= 648 * (1939 - 2 * y) - 1000
}

proof fn sector_is_on_back(at: Point, pivot: Pivot) {
  require is_in_sector(at)
  claim is_on_leaf(at.plus(pivot))
}

// All that the proof needs to know of a turn of up to 22 degrees.
spec fn is_gentle(sine: F64, cosine: F64) -> Bool {
  sine.abs() <= 0.3747
    and 0.9271 <= cosine <= 1.0
    and 0.999 <= sine * sine + cosine * cosine <= 1.001
}

proof fn turns_are_gentle() {
  claim every turn in -22..=22 {
    is_gentle((-F64(turn)).to_radians().sin(), (-F64(turn)).to_radians().cos())
  }
}

proof fn sector_is_on_front(at: Point, angle: F64) {
  spec sine = angle.to_radians().sin()
  spec cosine = angle.to_radians().cos()

  require is_in_sector(at) and is_gentle(sine, cosine)

  claim is_on_leaf(at.turned(angle))

  gentle_turn_keeps_sector(at, sine, cosine)
}

proof fn gentle_turn_keeps_sector(at: Point, sine: F64, cosine: F64) {
  spec turned = point(at.x * cosine - at.y * sine, at.x * sine + at.y * cosine)

  require is_in_sector(at) and is_gentle(sine, cosine)

  claim turned.x * turned.x + turned.y * turned.y <= 990.0 * 990.0
  claim turned.x * turned.x + turned.y * turned.y >= 230.0 * 230.0
  claim turned.x.abs() <= -1.428 * turned.y
  claim is_on_leaf(turned)
}
