// The round pad on which one face is drawn.
import browser
import ./draft
import ./face { Face, cells_across }
import ./secret { Expression }

const ink_color: [u8; 4] = [24, 14, 14, 255]
const paper_color: [u8; 4] = [255, 246, 222, 255]

pub view Pad(expression: Expression) {
  var pen: CanvasRenderingContext2D? = none
  live face = draft.face_on_pad(expression)

  task paint {
    restart on @face, @pen is none

    if @pen is some(pen) { pen.put_image_data(picture_of(@face), 0, 0) }
  }

  <div class="pad">
    <canvas
      id="pad-{expression.name}"
      width={cells_across}
      height={cells_across}
      role="img"
      aria-label="Drawing pad for the {expression.name} face"
      on.mount={@pen = element.get_context("2d")}
      on.pointerdown={draft.begin_stroke(expression, event)}
      on.pointermove={draft.extend_stroke(expression, event)}
      on.pointerup={draft.end_stroke(event)}
      on.pointercancel={draft.cancel_stroke(event)}
    ></canvas>
  </div>
}

fn picture_of(face: Face) -> ImageData {
  var pixels = List<u8>()
  for is_ink in face.cells {
    pixels.extend(if is_ink { ink_color } else { paper_color })
  }

  ImageData(Uint8ClampedArray(pixels), cells_across)
}
