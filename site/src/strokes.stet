// The maker's brush, and the stroke that it's making.
import ./draft
import ./edits
import ./face { Face, cells_across, mirrored }
import ./geometry { Point, point }
import ./secret { Expression }

// The width is in cells.
pub data Brush { is_ink: Bool = true, width: Int = 10, is_mirrored: Bool = true }

fn Brush.paint(self, edit face: Face, from: Point, to: Point) {
  face.stroke(from, to, F64(@width), @is_ink)
  if @is_mirrored {
    face.stroke(mirrored(from), mirrored(to), F64(@width), @is_ink)
  }
}

// A stroke is drawn on a copy of its face, and joins the design as one change when it ends.
type Stroke { pointer: Int, expression: Expression, face: Face, last: Point }

pub var brush = Brush {}
var stroke: Stroke? = none

pub live is_under_way = @stroke is not none

pub fn face_on_pad(expression: Expression) -> Face {
  if @stroke is some(stroke) and stroke.expression == expression { return stroke.face }
  draft.design.face(expression)
}

pub fn choose_brush(next: Brush) { @brush = next }

// A whole stroke at once, as the keys make it.
pub fn draw_line(expression: Expression, from: Point, to: Point) {
  var face = face_on_pad(expression)
  @brush.paint(edit face, from, to)
  edits.set_face(expression, face)
}

pub fn begin_stroke(expression: Expression, event: PointerEvent) {
  if event.button != 0 or (@stroke is some(stroke) and stroke.pointer != event.id) { return }
  @stroke = Stroke {
    pointer: event.id,
    expression,
    face: draft.design.face(expression),
    last: on_pad(event),
  }

  extend_stroke(expression, event)
}

pub fn extend_stroke(expression: Expression, event: PointerEvent) {
  (tool, to) = (@brush, on_pad(event))
  if @stroke?.pointer != event.id or @stroke?.expression != expression { return }
  if edit @stroke is some(stroke) {
    tool.paint(edit stroke.face, stroke.last, to)
    stroke.last = to
  }
}

pub fn end_stroke(event: PointerEvent) {
  if @stroke?.pointer == event.id and @stroke.take() is some(done) {
    edits.set_face(done.expression, done.face)
  }
}

pub fn drop_stroke() { @stroke = none }

pub fn cancel_stroke(event: PointerEvent) {
  if @stroke?.pointer == event.id { @stroke = none }
}

fn on_pad(event: PointerEvent) -> Point {
  point(event.x, event.y).times(F64(cells_across) / event.width)
}
