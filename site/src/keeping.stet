// What the maker has kept on the draft, and so which of its cells are ringed.
import storage
import ./design { Design }
import ./draft
import ./kept_cells { Standing }
import ./saved_keeps { Cause, SavedKeeps }
import ./secret { Expression }

// Keeping is no part of the design, so it has a slot of its own.
live saved = storage.slot("kept", SavedKeeps.nothing(), area: :unsent)
pub live keeps = @saved.value

live first_standings = @keeps.on(:first).standings(draft.design.first, draft.design.spacing)
live second_standings = @keeps.on(:second).standings(draft.design.second, draft.design.spacing)

fn standings(expression: Expression) -> List<Standing> {
  if expression == :first { @first_standings } else { @second_standings }
}

pub fn ringed_cells(expression: Expression) -> List<Bool> {
  standings(expression).map(it => it == :ringed)
}

// A face counts as kept only if none of it is ringed.
pub fn standing(expression: Expression) -> Standing {
  cells = standings(expression)
  if cells.has(:ringed) { :ringed } else if cells.has(:kept) { :kept } else { :bold }
}

pub fn keep(expression: Expression) {
  drawn = draft.design
  @saved.change(it => it.keep(expression, drawn))
}

pub fn show_again(expression: Expression) { @saved.change(it => it.show_again(expression)) }

// Catches up with the draft, which has just changed from `before`.
pub fn follow(before: Design, cause: Cause) {
  var next = copy @keeps
  next.follow(before, draft.design, cause)
  if next != @keeps { @saved.set(next) }
}
