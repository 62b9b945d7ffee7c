// The sheet to print on clear film: both fans at their true size, with no background. It fits on
// A4 and on Letter. One sheet has both, so that a printer's scaling affects them alike.
import ./cutting { cutting_line, foot_depth, rim_radius }
import ./fan { Layer }
import ./geometry { Point, microns_per_dot }
import ./outlines { Outlines, leaf_outline }
import ./secret { Secret }
import ./target { rings_of, spot_radius }
import ./wording { describe_turn }

const margin = 20.0

pub view Sheet(outlines: Outlines, secret: Secret) {
  <svg
    id="sheet"
    width="188mm"
    height="256mm"
    viewBox="0 0 1880 2560"
    font-family="sans-serif"
    font-size="30"
    role="img"
    aria-label="The sheet, with both fans"
  >
    <clipPath id="leaf"><path d={leaf_outline()}/></clipPath>
    <g id="front" transform="translate(940 {margin + rim_radius})">
      <Piece layer={:front} stripes={outlines.front} pivot={Point {}}/>
      <RimMark pivot={Point {}} turn={0} label=""/>
    </g>
    <text x="40" y="1140">"Front fan"</text>
    <g id="back" transform="translate(940 {2560.0 - margin - foot_depth - secret.pivot.y})">
      <Piece layer={:back} stripes={outlines.back} pivot={secret.pivot}/>
      <RimMark pivot={secret.pivot} turn={secret.first_turn} label="1"/>
      <RimMark pivot={secret.pivot} turn={secret.second_turn} label="2"/>
    </g>
    <text x="40" y="2400">"Back fan"</text>
    <text x="90" y="2440">"Face 1: {describe_turn(F64(secret.first_turn))}"</text>
    <text x="90" y="2480">"Face 2: {describe_turn(F64(secret.second_turn))}"</text>
  </svg>
}

view Piece(layer: Layer, stripes: Str, pivot: Point) {
  <g clip-path="url(#leaf)">
    <path class="stripes" transform="translate({pivot.x} {pivot.y}) scale(0.1)" d={stripes}/>
  </g>
  <Target layer={layer} pivot={pivot}/>
  <path d={cutting_line(layer, pivot)} fill="none" stroke="black" stroke-width="2"/>
}

view Target(layer: Layer, pivot: Point) {
  <g class="target" transform="translate({pivot.x} {pivot.y}) scale({1.0 / F64(microns_per_dot)})">
    <circle r={spot_radius}/>
    for ring in rings_of(layer) key ring.inner {
      <circle
        r={(ring.inner + ring.outer) / 2}
        fill="none"
        stroke="black"
        stroke-width={ring.outer - ring.inner}
      />
    }
  </g>
}

view RimMark(pivot: Point, turn: Int, label: Str) {
  <g class="rim-mark" transform="translate({pivot.x} {pivot.y}) rotate({turn})">
    <path d="M 0 -1075 V -1125" stroke="black" stroke-width="2"/>
    <text x="12" y="-1090">{label}</text>
  </g>
}
