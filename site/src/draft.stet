// The state of the maker's own design, which is saved after each change.
import storage
import extra/undo
import ./code { from_code, to_code }
import ./design { Design }
import ./face { Face, cells_across, mirrored }
import ./geometry { Point, point }
import ./saved_keeps { Cause, SavedKeeps }
import ./kept_cells { Standing }
import ./masks { sample_design }
import ./mend { mended }
import ./secret { Expression }

// The width is in cells.
pub data Brush { is_ink: Bool = true, width: Int = 10, is_mirrored: Bool = true }

fn Brush.paint(self, edit face: Face, from: Point, to: Point) {
  face.stroke(from, to, F64(@width), @is_ink)
  if @is_mirrored {
    face.stroke(mirrored(from), mirrored(to), F64(@width), @is_ink)
  }
}

// A stroke is drawn on a copy of its face, and joins the design as one step when it ends.
type Stroke { pointer: Int, expression: Expression, face: Face, last: Point }

// It's empty until the sample is changed. Storage puts aside any other text, where it would
// otherwise be saved over.
type SavedCode = Text where it.is_empty() or from_code(it) is not none

// A step remembers what was kept, so that a detail that Undo brings back comes back kept.
type Step { code: Text, keeps: SavedKeeps }

pub var brush = Brush {}
var stroke: Stroke? = none
var history = undo.History<Step>.new(max_steps: 200)

// Only this area outlasts a crash. Earlier versions of the page saved in the usual one.
live saved =
  storage.slot<SavedCode>("design", "", area: :unsent, on.outside_change: forget_history())

live saved_earlier = storage.slot<SavedCode>("design", "")
live saved_code = @saved.found else @saved_earlier.value

pub live design = from_code(@saved_code) else sample_design()

pub live is_unreadable =
  @saved.is_unreadable or (@saved.found is none and @saved_earlier.is_unreadable)

pub live can_undo = @history.can_undo()
pub live can_redo = @history.can_redo()

// Keeping is no part of the design, so it has a slot of its own.
live saved_keeps = storage.slot("kept", SavedKeeps.nothing(), area: :unsent)
pub live keeps = @saved_keeps.value

live first_standings = @keeps.on(:first).standings(@design.first, @design.spacing)
live second_standings = @keeps.on(:second).standings(@design.second, @design.spacing)

fn standings(expression: Expression) -> List<Standing> {
  if expression == :first { @first_standings } else { @second_standings }
}

pub fn ringed_cells(expression: Expression) -> List<Bool> {
  standings(expression).map(it => it == :ringed)
}

// A face counts as kept only if none of it is ringed.
pub fn standing(expression: Expression) -> Standing {
  cells = standings(expression)
  if cells.has(:ringed) { :ringed } else if cells.has(:kept) { :kept } else { :bold }
}

pub fn keep(expression: Expression) {
  drawn = @design
  @saved_keeps.change(it => it.keep(expression, drawn))
}

pub fn show_again(expression: Expression) { @saved_keeps.change(it => it.show_again(expression)) }

pub fn face_on_pad(expression: Expression) -> Face {
  if @stroke is some(stroke) and stroke.expression == expression { return stroke.face }
  @design.face(expression)
}

pub fn choose_brush(next: Brush) { @brush = next }

pub fn thicken(expression: Expression) {
  face = mended(@design.face(expression), @design.spacing, kept: @keeps.on(expression))
  record(@design.with_face(expression, face), :thickening)
}

pub fn set_face(expression: Expression, face: Face) { set_design(@design.with_face(expression, face)) }

pub fn set_design(next: Design) { record(next, :drawing) }

fn record(next: Design, cause: Cause) {
  @stroke = none
  if next == @design { return }
  @history.record(current_step())
  save(to_code(next), cause)
}

fn current_step() -> Step { Step { code: @saved_code, keeps: @keeps } }

fn save(code: Str, cause: Cause) {
  before = copy @design

  // allow(slow-guard): reading a code back takes little time, and nothing unreadable gets saved.
  @saved.set(code)
  var next = copy @keeps
  next.follow(before, @design, cause)
  if next != @keeps { @saved_keeps.set(next) }
}

// In the middle of a stroke, this takes back just that stroke.
pub fn step_back() {
  if @stroke.take() is not none { return }
  var step = current_step()
  if @history.undo(edit step) { save(step.code, :undo_or_redo(step.keeps)) }
}

pub fn step_forward() {
  @stroke = none
  var step = current_step()
  if @history.redo(edit step) { save(step.code, :undo_or_redo(step.keeps)) }
}

fn forget_history() {
  @stroke = none
  @history.clear()
}

// A whole stroke at once, as the keys make it.
pub fn draw_line(expression: Expression, from: Point, to: Point) {
  var face = face_on_pad(expression)
  @brush.paint(edit face, from, to)
  set_face(expression, face)
}

pub fn begin_stroke(expression: Expression, event: PointerEvent) {
  if event.button != 0 or (@stroke is some(stroke) and stroke.pointer != event.id) { return }
  @stroke = Stroke {
    pointer: event.id,
    expression,
    face: @design.face(expression),
    last: on_pad(event),
  }

  extend_stroke(expression, event)
}

pub fn extend_stroke(expression: Expression, event: PointerEvent) {
  (tool, to) = (@brush, on_pad(event))
  if @stroke?.pointer != event.id or @stroke?.expression != expression { return }
  if edit @stroke is some(stroke) {
    tool.paint(edit stroke.face, stroke.last, to)
    stroke.last = to
  }
}

pub fn end_stroke(event: PointerEvent) {
  if @stroke?.pointer == event.id and @stroke.take() is some(done) {
    set_face(done.expression, done.face)
  }
}

pub fn drop_stroke() { @stroke = none }

pub fn cancel_stroke(event: PointerEvent) {
  if @stroke?.pointer == event.id { @stroke = none }
}

fn on_pad(event: PointerEvent) -> Point {
  point(event.x, event.y).times(F64(cells_across) / event.width)
}
