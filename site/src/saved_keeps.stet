// What is kept on both faces, in the short form in which it's saved and remembered for Undo. To
// work on one face, it's unpacked into KeptCells.
import codec
import json { Json }
import ./design { Design }
import ./detail { Spacing }
import ./face { cell_count }
import ./kept_cells { KeptCells, Pass }
import ./secret { Expression }

// `showings` counts the presses of "Show it again", so that Undo can't bring back an older Keep.
data Entry { code: Text = "", showings: Int = 0 }
Entry is Json

pub type SavedKeeps { first: Entry = Entry {}, second: Entry = Entry {} }
pub SavedKeeps is Json

pub fn SavedKeeps.nothing() -> SavedKeeps { SavedKeeps {} }

fn SavedKeeps.entry(self, expression: Expression) -> edit Entry {
  if expression == :first { @first } else { @second }
}

// A code that can't be read keeps nothing, which only brings the warning back.
pub fn SavedKeeps.on(self, expression: Expression) -> KeptCells {
  unpacked(@entry(expression).code) else KeptCells.nothing()
}

pub fn SavedKeeps.keep(edit self, expression: Expression, design: Design) {
  kept = @on(expression).with_all(design.face(expression), design.spacing)
  @entry(expression).code = packed(kept)
}

pub fn SavedKeeps.show_again(edit self, expression: Expression) {
  @entry(expression).code = ""
  @entry(expression).showings += 1
}

// Catches up with a change to the design. If Undo or Redo made it, `earlier` is what was kept when
// the design was last like this. If Thicken did, it's what is kept now.
pub fn SavedKeeps.follow(edit self, before: Design, design: Design, earlier: SavedKeeps) {
  for expression in Expression.all {
    if @entry(expression).code.is_empty() and earlier.entry(expression).code.is_empty() { continue }
    face = design.face(expression)
    if face == before.face(expression) { continue }
    var kept = @on(expression).after_change(before.face(expression), face, design.spacing)
    if earlier.entry(expression).showings == @entry(expression).showings {
      kept = kept.union(earlier.on(expression).without_stale(face, design.spacing))
    }

    @entry(expression).code = packed(kept)
  }
}

// Each run of like cells is two bytes, which are their pass and their number.
fn packed(kept: KeptCells) -> Text {
  if kept == KeptCells.nothing() { return "" }
  var runs = List<u8>()
  for i, pass in kept.passes {
    if i == 0 or pass != kept.passes[i - 1] or runs.last() == 255 {
      runs.extend([to_byte(pass), 0])
    }

    runs[runs.size - 1] += 1
  }

  codec.base64_url(runs)
}

fn unpacked(code: Str) -> KeptCells? {
  var passes = List<Pass?>()
  for run in (try codec.from_base64(code)).chunks(2) {
    [byte, size] = run else return none
    if Int(size) > cell_count - passes.size { return none }
    passes.grow_by(size, from_byte(byte))
  }

  if passes.size == cell_count { KeptCells { passes } } else { none }
}

// A spacing is even, which leaves the last bit for the color.
fn to_byte(pass: Pass?) -> u8 {
  Pass { is_ink, spacing } = pass else return 0
  u8(if is_ink { spacing + 1 } else { spacing })
}

fn from_byte(byte: u8) -> Pass? {
  Pass { is_ink: byte % 2 == 1, spacing: try Spacing.of(byte - byte % 2) }
}
