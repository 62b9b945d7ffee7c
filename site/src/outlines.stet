// The fans as SVG paths, which print more sharply than the screen's films would.
import ./design { Design }
import ./fan { Fan, half_spread, inner_radius, outer_radius }
import ./geometry { Point, polar }
import ./weave { steps_per_degree }

// Each fan's stripes, from its pivot. They count in tenths of a dot, so whole numbers will do.
pub data Outlines { back: Text, front: Text }

pub fn outlines_of(design: Design) -> Outlines {
  (back, front) = design.fans()
  Outlines { back: stripe_outlines(back), front: stripe_outlines(front) }
}

pub fn leaf_outline() -> Text {
  (outer, inner) = (polar(outer_radius, half_spread), polar(inner_radius, half_spread))
  "M {-outer.x} {outer.y} A {outer_radius} {outer_radius} 0 0 1 {outer.x} {outer.y} "
    + "L {inner.x} {inner.y} A {inner_radius} {inner_radius} 0 0 0 {-inner.x} {inner.y} Z"
}

// Each stripe goes out along its inner edge and back along its outer one.
fn stripe_outlines(fan: Fan) -> Text {
  spokes = fan.pattern.spokes[..]
  directions = List.filled_by(
    spokes.size,
    i => polar(0.1, F64(fan.pattern.first_step + i) / F64(steps_per_degree)),
  )
  var path = ""
  for edge in 0..spokes[0].edges.size - 1 by 2 {
    inner = List.filled_by(spokes.size, i => directions[i].times(F64(spokes[i].edges[edge])))
    outer = List.filled_by(spokes.size, i => directions[i].times(F64(spokes[i].edges[edge + 1])))
    add_outline(edit path, inner + outer.reversed())
  }

  path
}

fn add_outline(edit path: Text, outline: [Point]) {
  corners = outline.map(it => (it.x.round().to_int_clamped(), it.y.round().to_int_clamped()))
  path.add("M{corners[0].0},{corners[0].1} l")
  for i in 1..corners.size {
    path.add(" {corners[i].0 - corners[i - 1].0},{corners[i].1 - corners[i - 1].1}")
  }
}
