// The fans' sticks and trim. They're drawn behind the ink, in the same way for every mask, so they
// neither hide a stripe nor add to a face.
import ./fan { Layer, half_spread, inner_radius, outer_radius }
import ./geometry { Pose, polar }
import ./grip { knob, medallion_radius }

const stick_count = 11

const rim_tip = polar(outer_radius + 7.0, half_spread)

pub view Frame(layer: Layer, pose: Pose, can_turn: Bool) {
  <g
    class="frame frame-{layer.name}"
    transform="translate({pose.rivet.x} {pose.rivet.y}) rotate({pose.tilt})"
  >
    rim = rim_tip.length()
    <path
      class="leaf"
      d="M 0 0 L {-rim_tip.x} {rim_tip.y} A {rim} {rim} 0 0 1 {rim_tip.x} {rim_tip.y} Z"
    />
    for i in 1..stick_count {
      <path
        class="stick"
        d="M -3 0 L -9 {-inner_radius} H 9 L 3 0 Z"
        transform="rotate({half_spread * (2.0 * F64(i) / F64(stick_count) - 1.0)})"
      />
    }
    if can_turn {
      <g transform="translate({knob.x} {knob.y})">
        <rect class="boss" x="-54" y="-24" width="108" height="56" rx="26"/>
        <path class="arrows" d="M -32 3 H 32 M -20 -9 L -32 3 L -20 15 M 20 -9 L 32 3 L 20 15"/>
      </g>
    }
    if layer == :back {
      <circle class="medallion" r={medallion_radius}/>
      <circle class="beading" r={medallion_radius - 17.0}/>
    } else {
      <circle class="boss" r="26"/>
      <circle class="pin" r="9"/>
    }
  </g>
}
