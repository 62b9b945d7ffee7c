// Where the two fans lie on the stage, and how they may move.
import ./fan { Layer }
import ./geometry { Point, Pose, point }
import ./secret { Expression, Secret }

pub const stage_width = 2000
pub const stage_height = 1220
pub const center_stage = point(1000.0, 1090.0)

// A pinned fan stops short of the echoes. A loose one stops before it lies on its side.
pub const furthest_turn = 36
pub const furthest_tilt = 60.0

// A pinned fan's turn is counted in ticks, so that it can equal a recorded turn exactly.
const ticks_per_degree = 100
const most_ticks = furthest_turn * ticks_per_degree
pub type Ticks = Int where -most_ticks <= it <= most_ticks

// A hand isn't as exact as the stripes need, so the pin drops in from this many dots away. A face
// pulls the fan in from a few ticks away while it's held, and from further when it's let go.
const pin_reach = 18.0
const held_reach = 70
const released_reach = 250

pub type Hinge = loose(Pose) | pinned(Ticks)

pub data Rig { secret: Secret, back: Pose, hinge: Hinge }

pub fn Rig.apart(secret: Secret) -> Rig {
  back = Pose { rivet: point(620.0, 1080.0), tilt: 17.0 }
  Rig { secret, back, hinge: :loose(Pose { rivet: point(1380.0, 1080.0), tilt: -17.0 }) }
}

pub fn Rig.is_pinned(self) -> Bool { @hinge is :pinned(_) }

pub fn Rig.pivot(self) -> Point { @back.to_stage(@secret.pivot) }

// How far the front fan is turned from the back one, in degrees.
pub fn Rig.turn(self) -> F64 {
  match @hinge {
    :loose(front) => front.tilt - @back.tilt
    :pinned(ticks) => F64(ticks) / F64(ticks_per_degree)
  }
}

pub fn Rig.pose(self, layer: Layer) -> Pose {
  if layer == :back { return @back }
  if @hinge is :loose(front) { return front }
  Pose { rivet: @pivot(), tilt: @back.tilt + @turn() }
}

// How far the front fan's pin is from the pivot.
pub fn Rig.miss(self) -> F64 { @pose(:front).rivet.distance_to(@pivot()) }

fn Rig.ticks_of(self, expression: Expression) -> Ticks {
  @secret.alignment(expression).turn * ticks_per_degree
}

pub fn Rig.showing(self) -> Expression? {
  // An expression counts as found at its own recorded alignment, and nowhere else.
  claim every expression: Expression {
    (result == expression)
      == (@hinge is :pinned(ticks) and ticks == 100 * @secret.alignment(expression).turn)
  }

  :pinned(now) = @hinge else return none
  @expression_near(now, 0)
}

fn Rig.expression_near(self, ticks: Ticks, reach: Int) -> Expression? {
  Expression.all.first_where(expression => (@ticks_of(expression) - ticks).abs() <= reach)
}

pub fn Rig.aligned(self, expression: Expression) -> Rig {
  claim result.showing() == expression

  Rig { ..self, hinge: :pinned(@ticks_of(expression)) }
}

fn Rig.pinned_near(self, ticks: Ticks, reach: Int) -> Rig {
  if @expression_near(ticks, reach) is some(expression) { return @aligned(expression) }
  Rig { ..self, hinge: :pinned(ticks) }
}

pub fn to_ticks(degrees: F64) -> Ticks {
  (degrees * F64(ticks_per_degree)).round().to_int_clamped(-most_ticks, most_ticks)
}

pub fn Rig.pinned(self) -> Rig { @pinned_near(to_ticks(@turn()), held_reach) }

fn Rig.with_loose(self, layer: Layer, pose: Pose) -> Rig {
  match layer {
    :back => Rig { ..self, back: pose, hinge: :loose(@pose(:front)) }
    :front => Rig { ..self, hinge: :loose(pose) }
  }
}

// Slides one fan. That drops the pin in if it ends up near the pivot, and otherwise pulls it out.
pub fn Rig.slid(self, layer: Layer, offset: Point) -> Rig {
  pose = @pose(layer)
  moved = @with_loose(layer, Pose { ..pose, rivet: kept_on_stage(pose.rivet.plus(offset), layer) })
  if moved.miss() <= pin_reach { moved.pinned() } else { moved }
}

// The front fan may go further, so that it can reach the pivot wherever the back fan is.
fn kept_on_stage(rivet: Point, layer: Layer) -> Point {
  extra = if layer == :front { 90.0 } else { 0.0 }
  point(rivet.x.clamp(450.0 - extra, 1550.0 + extra), rivet.y.clamp(700.0 - extra, 1110.0 + extra))
}

// Turns one fan about its rivet. Once they're pinned, it's always the front fan that turns.
pub fn Rig.turned(self, layer: Layer, degrees: F64) -> Rig {
  if @is_pinned() { return @pinned_near(to_ticks(@turn() + degrees), held_reach) }
  pose = @pose(layer)
  @with_loose(layer, Pose {
    ..pose,
    tilt: (pose.tilt + degrees).clamp(-furthest_tilt, furthest_tilt),
  })
}

// Lets go of a pinned fan that would swing on by `swing`, if no face caught it. The hand has
// already brought it from `origin`, where the flick began.
pub fn Rig.flicked(self, origin: Ticks, swing: Ticks) -> Rig {
  // However long or hard the flick, the fan never ends up beyond a face that lay ahead of it.
  claim if @hinge is :pinned(released) {
    result.hinge is :pinned(to) and every expression: Expression {
      face = 100 * @secret.alignment(expression).turn
      (swing <= 0 or not (min(origin, released) < face < to))
        and (swing >= 0 or not (to < face < max(origin, released)))
    }
  }

  // A face that it reaches catches it, whether the hand or the swing took it there.
  claim if @hinge is :pinned(released) {
    every expression: Expression {
      face = 100 * @secret.alignment(expression).turn
      is_reached = min(released, released + swing) <= face <= max(released, released + swing)
        or (swing > 0 and origin < face < released)
        or (swing < 0 and released < face < origin)
      if is_reached { result.showing() is not none }
    }
  }

  // It doesn't fall back to the face that it set out from. One that's let go at rest stays where it
  // is, or settles on a face that's very near.
  claim if @hinge is :pinned(released) and result.hinge is :pinned(to) {
    if swing == 0 {
      to == released or (result.showing() is not none and (to - released).abs() <= released_reach)
    } else if swing > 0 {
      released <= origin + released_reach or origin < to
    } else {
      released >= origin - released_reach or to < origin
    }
  }

  :pinned(start) = @hinge else return self
  end = (start + swing).clamp(-most_ticks, most_ticks)
  in_order: [Expression; 2] = if swing < 0 { [:second, :first] } else { [:first, :second] }
  for expression in in_order {
    face = @ticks_of(expression)
    was_passed = (swing > 0 and origin < face < start) or (swing < 0 and start < face < origin)
    if was_passed or min(start, end) <= face <= max(start, end) { return @aligned(expression) }
  }

  @pinned_near(end, released_reach)
}

// Brings a pinned pair upright to the middle of the stage, where its faces can be seen whole.
pub fn Rig.centered(self) -> Rig {
  claim result.showing() == @showing()

  if not @is_pinned() { return self }
  Rig { ..self, back: Pose { rivet: center_stage.minus(@secret.pivot) } }
}
