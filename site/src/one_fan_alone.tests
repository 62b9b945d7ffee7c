// One fan alone mustn't give a face's outline away. An outline can only show as stripes that bend
// or crease along it, so these tests ask how well those tell an outline from the rest of the pad.
import ./design { Design }
import ./detail { Spacing }
import ./face { Face, is_on_pad }
import ./geometry { point, polar }
import ./helpers/tones { from_pivot, is_near_outline }
import ./masks { Act, sample_design }
import ./secret { Expression }
import ./shading { shading_of }
import ./stripes { Spoke }
import ./weave { Pattern, steps_between, weave }

// `bend` is how far the stripes are from even circles, in slope and in spacing. `crease` is how
// sharply those change within a stripe.
data Look { bend: F64, crease: F64 }

fn look_at(pattern: Pattern, step: Int, edge: Int, spacing: Spacing) -> Look {
  here = dots_out(pattern, step, edge)
  dots_per_step = here * 0.25.to_radians()
  steps = (F64(spacing) / dots_per_step).round().to_int_clamped(1, 100)
  run = F64(steps) * dots_per_step
  left = (here - dots_out(pattern, step - steps, edge)) / run
  right = (dots_out(pattern, step + steps, edge) - here) / run
  inner = (here - dots_out(pattern, step, edge - 2)) / F64(spacing) - 1.0
  outer = (dots_out(pattern, step, edge + 2) - here) / F64(spacing) - 1.0
  Look { bend: (left + right).hypot(inner + outer), crease: (right - left).hypot(outer - inner) }
}

fn dots_out(pattern: Pattern, step: Int, edge: Int) -> F64 {
  F64(pattern.at(step).edges[edge]) / 100.0
}

// Given a place on an outline and a place far from any, how often in a hundred the first has the
// greater bend, and how often the greater crease. 50 is a blind guess, and 100 is a clear picture.
data Giveaway { bend: Int, crease: Int }

fn giveaway(pattern: Pattern, turn: Int, face: Face, spacing: Spacing) -> Giveaway {
  var on_outline = List<Look>(), elsewhere = List<Look>()
  for step in -130..=130 by 2 {
    for edge, microns in pattern.at(step - 4 * turn).edges {
      at = polar(F64(microns) / 100.0, F64(step) / 4.0).minus(from_pivot(point(0.0, 0.0)))
      (x, y) = ((at.x / 4.0).floor().to_int_clamped(), (at.y / 4.0).floor().to_int_clamped())
      if not is_on_pad(x, y) { continue }
      look = look_at(pattern, step - 4 * turn, edge, spacing)
      if is_near_outline(face, x, y, spacing / 6) {
        on_outline.push(look)
      } else if not is_near_outline(face, x, y, spacing / 2) {
        elsewhere.push(look)
      }
    }
  }

  Giveaway {
    bend: percent_greater(on_outline.map(it => it.bend), elsewhere.map(it => it.bend)),
    crease: percent_greater(on_outline.map(it => it.crease), elsewhere.map(it => it.crease)),
  }
}

fn percent_greater(these: [F64], those: [F64]) -> Int {
  in_order = those.sorted()
  100 * these.sum(one => in_order.partition_point(other => other < one)) / (these.size * those.size)
}

// For each face, in each fan.
fn giveaways(design: Design, back: Pattern, front: Pattern) -> List<Giveaway> {
  Expression.all.flat_map(expression => {
    (face, turn) = (design.face(expression), design.secret().alignment(expression).turn)
    [giveaway(back, 0, face, design.spacing), giveaway(front, turn, face, design.spacing)]
  })
}

fn giveaways_of(design: Design) -> List<Giveaway> {
  (back, front) = design.fans()
  giveaways(design, back.pattern, front.pattern)
}

test "the measure finds the outlines in fans that are woven from even circles" {
  set_time_limit(120s)
  design = Act.player.design()
  circles = Spoke(List.filled_by(270, i => 8000 + 400 * i))
  start = List.filled(steps_between(design.secret()), circles)
  (first, second) = (shading_of(design.first, 8), shading_of(design.second, 8))
  (back, front) = weave(start, first, second, design.secret())
  found = giveaways(design, back, front)
  expect found.any(it => it.bend >= 85) and found.any(it => it.crease >= 80)
}

// With ripples of half the height the worst bend is 71, and with a sharp edge the worst crease
// is 81.
test "no outline stands out in one fan of a pair that comes with the page" {
  set_time_limit(120s)
  for found in giveaways_of(each(Act.all).design()) {
    expect found.bend <= 62
    expect found.crease <= 69
  }
}

// A simple drawing has so little outline that the ripples along it are partly luck.
test "no outline stands out in one fan of a maker's pair, at any spacing" {
  set_time_limit(120s)
  design = Design { ..sample_design(), spacing: each(6, 8, 10, 12, 14, 16) }
  found =
    List.filled_by(4, seed => giveaways_of(Design { ..design, seed: u16(seed) })).flat_map(it => it)
  expect found.all(it => it.bend <= 72 and it.crease <= 72)
  expect found.sum(it => it.bend) / found.size <= 58
  expect found.sum(it => it.crease) / found.size <= 62
}
