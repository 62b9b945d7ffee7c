// A sheet to print on clear film, at its true size and with no background. It fits on A4 and on
// Letter, inside margins of 10 mm. Lengths are in dots.
import ./cutting { cutting_line, foot_depth, rim_radius, tab_angle, tab_radius }
import ./fan { Layer, inner_radius }
import ./geometry { Point, Pose, dots_per_millimeter, microns_per_dot, point }
import ./outlines { Outlines, leaf_outline }
import ./print_size { Plate }
import ./secret { Secret }
import ./target { rings_of, spot_radius }
import ./wording { describe_turn }

const width = 1880.0
const height = 2560.0
const margin = 20.0

pub view Sheet(plate: Plate, outlines: Outlines, secret: Secret, tag: Str, names: (Text, Text)?) {
  <svg
    id="sheet-{plate.name}"
    width="{width / F64(dots_per_millimeter)}mm"
    height="{height / F64(dots_per_millimeter)}mm"
    viewBox="0 0 {width} {height}"
    font-family="sans-serif"
    font-size="30"
    role="img"
    aria-label={plate.title}
  >
    if plate.has(:front) {
      <Piece plate={plate} layer={:front} stripes={outlines.front} pivot={Point {}}>
        <RimMark pivot={Point {}} turn={0} label=""/>
        <Label name="Front" tag={tag} angle={tab_angle} radius={tab_radius - 50.0}/>
      </Piece>
    }
    if plate.has(:back) {
      <Piece plate={plate} layer={:back} stripes={outlines.back} pivot={secret.pivot}>
        <RimMark pivot={secret.pivot} turn={secret.first_turn} label="1"/>
        <RimMark pivot={secret.pivot} turn={secret.second_turn} label="2"/>
        <Label name="Back" tag={tag} angle={0.0} radius={inner_radius - 70.0}/>
      </Piece>
      <text x="70" y="2434">"Face 1: {caption(names?.0, secret.first_turn)}"</text>
      <text x="70" y="2470">"Face 2: {caption(names?.1, secret.second_turn)}"</text>
    }
    <Rules/>
  </svg>
}

fn caption(name: Text?, turn: Int) -> Text {
  angle = describe_turn(F64(turn))
  if name is some(known) { "{known}, {angle}" } else { angle }
}

// Where the point of a fan's middle line that is level with its pin goes. A large fan is wider than
// the sheet, so it lies on its side.
fn place_on(plate: Plate, layer: Layer) -> Pose {
  if plate != :both {
    Pose { rivet: point(margin + foot_depth * plate.size.scale(), height / 2.0), tilt: 90.0 }
  } else if layer == :front {
    Pose { rivet: point(width / 2.0, margin + rim_radius) }
  } else {
    Pose { rivet: point(width / 2.0, height - margin - foot_depth) }
  }
}

// These are written out, since a clip-path is a style, and so can only take a name that's in the
// source.
table clip_id(layer: Layer) -> Literal {
  :back  => "leaf-back"
  :front => "leaf-front"
}

// A fan is drawn in the same way at both sizes, and then enlarged as a whole.
view Piece(plate: Plate, layer: Layer, stripes: Str, pivot: Point, children: view()) {
  place = place_on(plate, layer)

  <g transform="translate({place.rivet.x} {place.rivet.y}) rotate({place.tilt})">
    <g id={layer.name} transform="scale({plate.size.scale()}) translate(0 {-pivot.y})">
      <clipPath id={clip_id(layer)}><path d={leaf_outline()}/></clipPath>
      <g clip-path="url(#{clip_id(layer)})">
        <path class="stripes" transform="translate({pivot.x} {pivot.y}) scale(0.1)" d={stripes}/>
      </g>
      <Target layer={layer} pivot={pivot}/>
      <path d={cutting_line(layer, pivot)} fill="none" stroke="black" stroke-width="2"/>
      children()
    </g>
  </g>
}

// To check the printer by. They're outside the fans, so they aren't enlarged.
view Rules() {
  <g transform="translate({2.0 * margin} {height - 2.0 * margin})">
    <path d="M 0 0 H 500 M 0 0 V -500 M 500 0 V -20 M 0 -500 H 20" stroke="black" stroke-width="2"/>
    <text x="380" y="-14">"50 mm"</text>
    <text x="14" y="-460">"50 mm"</text>
  </g>
}

// The front fan's is on its tab and the back fan's is under its leaf, so neither hides the other.
view Label(name: Str, tag: Str, angle: F64, radius: F64) {
  <g text-anchor="middle" transform="rotate({angle}) translate(0 {-radius})">
    <text x="0" y="0">{name}</text>
    <text class="tag" x="0" y="38">{tag}</text>
  </g>
}

view Target(layer: Layer, pivot: Point) {
  <g class="target" transform="translate({pivot.x} {pivot.y}) scale({1.0 / F64(microns_per_dot)})">
    <circle r={spot_radius}/>
    for ring in rings_of(layer) key ring.inner {
      <circle
        r={(ring.inner + ring.outer) / 2}
        fill="none"
        stroke="black"
        stroke-width={ring.outer - ring.inner}
      />
    }
  </g>
}

view RimMark(pivot: Point, turn: Int, label: Str) {
  <g class="rim-mark" transform="translate({pivot.x} {pivot.y}) rotate({turn})">
    <path d="M 0 -1075 V -1125" stroke="black" stroke-width="2"/>
    <text x="12" y="-1090">{label}</text>
  </g>
}
