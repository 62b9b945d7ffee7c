// What is kept on both faces, in the short form in which it's saved and remembered for Undo. To
// work on one face, it's unpacked into KeptCells.
import codec
import json { Json }
import ./design { Design }
import ./detail { Spacing }
import ./face { cell_count }
import ./kept_cells { KeptCells, Pass }
import ./secret { Expression }

// `showings` counts the presses of "Show it again", so that Undo can't bring back an older Keep.
data Entry { code: Text = "", showings: Int = 0 }
Entry is Json

pub type SavedKeeps { first: Entry = Entry {}, second: Entry = Entry {} }
pub SavedKeeps is Json

pub fn SavedKeeps.nothing() -> SavedKeeps { SavedKeeps {} }

fn SavedKeeps.entry(self, expression: Expression) -> edit Entry {
  if expression == :first { @first } else { @second }
}

pub fn SavedKeeps.on(self, expression: Expression) -> KeptCells { @entry(expression).cells() }

// A code that can't be read keeps nothing, which only brings the warning back.
fn Entry.cells(self) -> KeptCells { unpacked(@code) else KeptCells.nothing() }

pub fn SavedKeeps.keep(edit self, expression: Expression, design: Design) {
  kept = @on(expression).with_all(design.face(expression), design.spacing)
  @entry(expression).code = packed(kept)
}

pub fn SavedKeeps.show_again(edit self, expression: Expression) {
  @entry(expression).code = ""
  @entry(expression).showings += 1
}

// What changed the design, since that decides what stays kept. Undo and Redo remember what was kept
// when the design was last as they leave it.
pub type Cause = drawing | thickening | undo_or_redo(remembered: SavedKeeps)

// Catches up with a change to the design.
pub fn SavedKeeps.follow(edit self, before: Design, after: Design, cause: Cause) {
  for expression in Expression.all {
    (was, face) = (before.face(expression), after.face(expression))
    restored = @restored_by(cause, expression)
    if (@entry(expression).code.is_empty() and restored is none) or face == was { continue }

    // Thicken leaves every kept cell in place. So nothing counts as narrowed, even where a line
    // that joined it has been rubbed out.
    var kept = if cause is :thickening {
      @on(expression).without_stale(face, after.spacing)
    } else {
      @on(expression).after_change(was, face, after.spacing)
    }

    if restored is some(entry) {
      kept = kept.union(entry.cells().without_stale(face, after.spacing))
    }

    @entry(expression).code = packed(kept)
  }
}

// A detail that Undo or Redo brings back comes back kept, unless it has been shown again since.
fn SavedKeeps.restored_by(self, cause: Cause, expression: Expression) -> Entry? {
  :undo_or_redo(remembered) = cause else return none
  entry = remembered.entry(expression)
  if entry.code.is_empty() or entry.showings != @entry(expression).showings { none } else { entry }
}

// Each run of like cells is two bytes, which are their pass and their number.
fn packed(kept: KeptCells) -> Text {
  if kept == KeptCells.nothing() { return "" }
  var runs = List<u8>()
  for i, pass in kept.passes {
    if i == 0 or pass != kept.passes[i - 1] or runs.last() == 255 {
      runs.extend([to_byte(pass), 0])
    }

    runs[runs.size - 1] += 1
  }

  codec.base64_url(runs)
}

fn unpacked(code: Str) -> KeptCells? {
  var passes = List<Pass?>()
  for run in (try codec.from_base64(code)).chunks(2) {
    [byte, size] = run else return none
    if Int(size) > cell_count - passes.size { return none }
    passes.grow_by(size, from_byte(byte))
  }

  if passes.size == cell_count { KeptCells { passes } } else { none }
}

// A spacing is even, which leaves the last bit for the color.
fn to_byte(pass: Pass?) -> u8 {
  Pass { is_ink, spacing } = pass else return 0
  u8(if is_ink { spacing + 1 } else { spacing })
}

fn from_byte(byte: u8) -> Pass? {
  Pass { is_ink: byte % 2 == 1, spacing: try Spacing.of(byte - byte % 2) }
}
