// What a hand has taken hold of, and what moving it does.
import ./fan { Layer, is_on_fan, outer_radius }
import ./geometry { Point, point }
import ./rig { Rig, Ticks, to_ticks }

pub const medallion_radius = 108.0
pub const knob = point(0.0, -outer_radius - 38.0)

const knob_reach = 85.0

// Only this many milliseconds at the end of a drag count as its flick.
const flick_time = 300.0

// A hand may draw back from a face by this many degrees, before it flicks toward the other.
const wind_up = 10.0

pub type Hold = slide(Layer) | turn(Layer)

pub fn hold_at(rig: Rig, at: Point, lifted: Layer? = none) -> Hold? {
  if rig.is_pinned() {
    return if at.distance_to(rig.pivot()) <= medallion_radius {
      :slide(:front)
    } else {
      :turn(:front)
    }
  }

  from_the_top = [Layer.front, Layer.back].filter(layer => layer != lifted)
  for layer in from_the_top {
    if rig.pose(layer).to_fan(at).distance_to(knob) <= knob_reach { return :turn(layer) }
  }

  for layer in from_the_top {
    on_fan = rig.pose(layer).to_fan(at)
    if is_on_fan(on_fan) or on_fan.length() <= medallion_radius { return :slide(layer) }
  }

  none
}

// A drag is measured from where it began, so that a slow one can leave the pin or a face behind.
pub data Grip { pointer: Int, hold: Hold, start: Rig, from: Point, trail: List<Waypoint> = [] }

// The fan was moved on from this turn at this time.
pub data Waypoint { turn: F64, time: F64 }

pub fn Grip.moved_to(self, at: Point) -> Rig {
  match @hold {
    :slide(layer) => @start.slid(layer, at.minus(@from))
    :turn(layer) => @start.turned(layer, angle_swept(@start.pose(layer).rivet, @from, at))
  }
}

pub fn Grip.note(edit self, waypoint: Waypoint) {
  @trail.retain(earlier => waypoint.time - earlier.time <= flick_time)
  @trail.push(waypoint)
}

// Where a flick began, if it ends with this waypoint.
pub fn Grip.flick_origin(self, last: Waypoint) -> Ticks {
  first = @trail.first_where(waypoint => last.time - waypoint.time <= flick_time) else last
  drawn_back = match @start.showing() {
    some(:first) => @start.turn() - first.turn
    some(:second) => first.turn - @start.turn()
    none => return to_ticks(first.turn)
  }

  to_ticks(if 0.0 <= drawn_back <= wind_up { @start.turn() } else { first.turn })
}

// The shorter way round, from -180 to 180.
pub fn angle_swept(center: Point, from: Point, to: Point) -> F64 {
  (to.minus(center).angle() - from.minus(center).angle() + 180.0).floor_mod(360.0) - 180.0
}
