// Every change to the maker's design, with Undo and Redo. A change ends any stroke that's under
// way, is saved at once, and brings what is kept up to date.
import extra/undo
import ./code { to_code }
import ./design { Design }
import ./draft
import ./face { Face }
import ./keeping
import ./mend { mended }
import ./saved_keeps { Cause, SavedKeeps }
import ./secret { Expression }
import ./strokes

// It remembers what was kept, so that a detail that Undo brings back comes back kept.
type Snapshot { code: Text, keeps: SavedKeeps }

var history = undo.History<Snapshot>.new(max_steps: 200)

pub live can_undo = @history.can_undo()
pub live can_redo = @history.can_redo()

pub fn set_design(next: Design) { record(next, :drawing) }

pub fn set_face(expression: Expression, face: Face) {
  record(draft.design.with_face(expression, face), :drawing)
}

pub fn thicken(expression: Expression) {
  kept = keeping.keeps.on(expression)
  face = mended(draft.design.face(expression), draft.design.spacing, kept: kept)
  record(draft.design.with_face(expression, face), :thickening)
}

// In the middle of a stroke, this takes back just that stroke.
pub fn go_back() {
  if strokes.is_under_way {
    strokes.drop_stroke()
    return
  }

  var snapshot = current_snapshot()
  if @history.undo(edit snapshot) { save(snapshot.code, :undo_or_redo(snapshot.keeps)) }
}

pub fn go_forward() {
  strokes.drop_stroke()
  var snapshot = current_snapshot()
  if @history.redo(edit snapshot) { save(snapshot.code, :undo_or_redo(snapshot.keeps)) }
}

// For when another tab has changed the design, since Undo would erase what was drawn there.
pub fn start_afresh() {
  strokes.drop_stroke()
  @history.clear()
}

fn record(next: Design, cause: Cause) {
  strokes.drop_stroke()
  if next == draft.design { return }
  @history.record(current_snapshot())
  save(to_code(next), cause)
}

fn current_snapshot() -> Snapshot { Snapshot { code: draft.saved_code, keeps: keeping.keeps } }

fn save(code: Str, cause: Cause) {
  before = copy draft.design
  draft.save(code)
  keeping.follow(before, cause)
}
