// The round pad on which one face is drawn.
import browser
import ./face { Face, cells_across }
import ./geometry { Point, point }
import ./keeping
import ./pad_keys { PadKeys }
import ./secret { Expression }
import ./strokes

const ink_color: [u8; 4] = [24, 14, 14, 255]
const paper_color: [u8; 4] = [255, 246, 222, 255]
const warning_color: [u8; 4] = [240, 40, 24, 255]
const ring_radius = 7.0

pub view Pad(expression: Expression) {
  var pen: CanvasRenderingContext2D? = none
  live face = strokes.face_on_pad(expression)
  live ringed = keeping.ringed_cells(expression)

  task paint {
    restart on @face, @ringed, @pen is none

    if @pen is some(pen) { pen.put_image_data(picture_of(@face, @ringed), 0, 0) }
  }

  <div class="pad">
    <canvas
      id="pad-{expression.name}"
      width={cells_across}
      height={cells_across}
      role="img"
      aria-label="Drawing pad for the {expression.name} face"
      on.mount={@pen = element.get_context("2d")}
      on.pointerdown={strokes.begin_stroke(expression, event)}
      on.pointermove={strokes.extend_stroke(expression, event)}
      on.pointerup={strokes.end_stroke(event)}
      on.pointercancel={strokes.cancel_stroke(event)}
      on.lostpointercapture={strokes.end_stroke(event)}
    ></canvas>
    <Rings ringed={@ringed}/>
    <PadKeys expression={expression}/>
  </div>
}

view Rings(ringed: [Bool]) {
  <svg viewBox="0 0 {cells_across} {cells_across}" aria-hidden="true">
    for i, middle in ring_middles(ringed) key i {
      <circle cx={middle.x} cy={middle.y} r={ring_radius}/>
    }
  </svg>
}

// A lone cell is easy to miss, so each ringed cell gets a ring of its own, or shares one.
fn ring_middles(ringed: [Bool]) -> List<Point> {
  var middles = List<Point>()
  for i, is_ringed in ringed {
    cell = point(F64(i % cells_across) + 0.5, F64(i / cells_across) + 0.5)
    if is_ringed and middles.all(it => it.distance_to(cell) > ring_radius) { middles.push(cell) }
  }

  middles
}

fn picture_of(face: Face, ringed: [Bool]) -> ImageData {
  var pixels = List<u8>()
  for i, is_ink in face.cells {
    pixels.extend(if ringed[i] { warning_color } else if is_ink { ink_color } else { paper_color })
  }

  ImageData(Uint8ClampedArray(pixels), cells_across)
}
