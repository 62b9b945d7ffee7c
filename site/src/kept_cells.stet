// The fine detail on one face that its maker has chosen to keep. It's recorded cell by cell, so
// that fine detail that's drawn later is still ringed. These are the rules, and saved_keeps.stet
// applies them to both faces.
import ./area { Area }
import ./detail { Gauges, Spacing, nib_width, too_fine }
import ./face { Face, cell_count, cells_across }
import ./patches { are_disjoint, is_apart, has_no_neighbor_in, is_near_outline, without_patches_at }
import ./widths {
  Span, is_narrowed, is_not_narrowed_from_afar, loses_nothing_near, shrinking_is_noticed,
}

// A cell's color when it was kept, and the widest stripes that it has been kept for.
pub data Pass { is_ink: Bool, spacing: Spacing }

// These are in the order of `Face.cells`.
pub data KeptCells { passes: List<Pass?> } where passes.size == cell_count

// A cell that's too fine is either kept or ringed.
pub type Standing = bold | kept | ringed

pub fn KeptCells.nothing() -> KeptCells { KeptCells { passes: List.filled(cell_count, none) } }

pub fn KeptCells.covers(self, face: Face, spacing: Spacing, cell: Int) -> Bool {
  @passes[cell] is some(pass) and pass.is_ink == face.cells[cell] and spacing <= pass.spacing
}

pub fn KeptCells.standings(self, face: Face, spacing: Spacing) -> List<Standing> {
  claim result.size == cell_count
  claim every i in 0..cell_count { (result[i] != :bold) == too_fine(face, spacing)[i] }

  // A cell that's too fine goes without a ring just if it was kept in this color, for stripes at
  // least this wide.
  claim every i in 0..cell_count {
    result[i] == :bold
      or (result[i] == :kept) == match @passes[i] {
        some(pass) => pass.is_ink == face.cells[i] and pass.spacing >= spacing
        none => false
      }
  }

  fine = too_fine(face, spacing)
  List.filled_by(cell_count, i => {
    if not fine[i] { :bold } else if @covers(face, spacing, i) { :kept } else { :ringed }
  })
}

// Keeps all that is ringed as well.
pub fn KeptCells.with_all(self, face: Face, spacing: Spacing) -> KeptCells {
  claim every i in 0..cell_count { result.standings(face, spacing)[i] != :ringed }
  claim every i in 0..cell_count {
    @standings(face, spacing)[i] == :ringed or result.passes[i] == @passes[i]
  }

  standings = @standings(face, spacing)
  passes = List.filled_by(cell_count, i => {
    if standings[i] == :ringed { some(Pass { is_ink: face.cells[i], spacing }) } else { @passes[i] }
  })

  KeptCells { passes }
}

// What is still kept once the face has changed. There are two ways for a cell to be forgotten.
pub fn KeptCells.after_change(self, before: Face, after: Face, spacing: Spacing) -> KeptCells {
  @without_narrowed(before, after).without_stale(after, spacing)
}

// Nobody has seen a narrowed detail as thin as it now is, so it's forgotten where it was narrowed.
fn KeptCells.without_narrowed(self, before: Face, after: Face) -> KeptCells {
  claim every i in 0..cell_count { result.passes[i] == @unless_narrowed(before, after, i) }

  KeptCells { passes: List.filled_by(cell_count, i => @unless_narrowed(before, after, i)) }
}

fn KeptCells.unless_narrowed(self, before: Face, after: Face, cell: Int) -> Pass? {
  pass = try @passes[cell]
  (x, y) = (cell % cells_across, cell / cells_across)
  if is_narrowed(before, after, x, y, nib_width(pass.spacing)) { none } else { some(pass) }
}

// A cell stays kept while it's part of a detail that's still fine. Any other is stale, and is
// forgotten, or it would let off whatever is drawn there next.
pub fn KeptCells.without_stale(self, face: Face, spacing: Spacing) -> KeptCells {
  // Nothing is added, and a cell that has changed color is forgotten.
  claim every i in 0..cell_count {
    result.passes[i] is none
      or (result.passes[i] == @passes[i] and @passes[i]?.is_ink == face.cells[i])
  }

  // A cell that's still too fine is never forgotten.
  claim every i in 0..cell_count {
    not is_still_fine(@passes[i], face, spacing, i) or result.passes[i] == @passes[i]
  }

  // A bold cell is forgotten if it's buried in a mark.
  claim every i in 0..cell_count {
    is_still_fine(@passes[i], face, spacing, i)
      or not is_buried(@passes[i], face, i)
      or result.passes[i] is none
  }

  // So is every cell of a detail that's now all bold, whatever else is kept.
  claim every detail: Area {
    is_all_bold = every i in 0..cell_count {
      not detail.cells[i] or not is_still_fine(@passes[i], face, spacing, i)
    }

    if is_all_bold and @stands_alone(detail, face) {
      every i in 0..cell_count { not detail.cells[i] or result.passes[i] is none }
    }
  }

  fine = @still_fine(face, spacing)
  joined = @joined_to(fine, face)
  passes = List.filled_by(cell_count, i => {
    if fine.cells[i] or joined.cells[i] { @passes[i] } else { none }
  })

  KeptCells { passes }
}

// The stripes that a cell was kept for count too, so that a spell at finer ones doesn't forget it.
fn KeptCells.still_fine(self, face: Face, spacing: Spacing) -> Area {
  claim every i in 0..cell_count {
    result.cells[i] == is_still_fine(@passes[i], face, spacing, i)
  }

  gauges = Gauges()
  cells = List.filled_by(cell_count, i => {
    pass = @passes[i] else return false
    pass.is_ink == face.cells[i]
      and (gauges.is_too_fine(face, spacing, i) or gauges.is_too_fine(face, pass.spacing, i))
  })

  Area { cells }
}

// The kept cells that are joined to a fine one, short of any that are buried in a mark. This takes
// in the bold stretch where a line crosses a detail, or else Thicken could cut it there.
fn KeptCells.joined_to(self, fine: Area, face: Face) -> Area {
  claim every i in 0..cell_count { not result.cells[i] or not is_buried(@passes[i], face, i) }
  claim every detail: Area {
    if @stands_alone(detail, face) and are_disjoint(detail, fine) { are_disjoint(detail, result) }
  }

  unburied = Area.on_pad_where((x, y) => {
    pass = @passes[y * cells_across + x] else return false
    pass.is_ink == face.is_ink(x, y) and is_near_outline(face, x, y, nib_width(pass.spacing))
  })

  prove every detail: Area {
    if @stands_alone(detail, face) { is_apart(detail, face, unburied) }
  }

  unburied.without(without_patches_at(face, unburied, fine))
}

spec fn is_still_fine(found: Pass?, face: Face, spacing: Spacing, cell: Int) -> Bool {
  found is some(pass)
    and pass.is_ink == face.cells[cell]
    and (too_fine(face, spacing)[cell] or too_fine(face, pass.spacing)[cell])
}

// There's only one color within two of the stripes that it was kept for, across and down.
spec fn is_buried(found: Pass?, face: Face, cell: Int) -> Bool {
  pass = found else return false
  (x, y, reach) = (cell % cells_across, cell / cells_across, nib_width(pass.spacing))
  every down in y - reach..=y + reach {
    every across in x - reach..=x + reach { face.is_ink(across, down) == face.is_ink(x, y) }
  }
}

// No other kept cell touches a cell of its own color in the detail.
spec fn KeptCells.stands_alone(self, detail: Area, face: Face) -> Bool {
  every x in 0..cells_across {
    every y in 0..cells_across {
      @passes[y * cells_across + x] is none
        or detail.has(x, y)
        or has_no_neighbor_in(detail, face, x, y)
    }
  }
}

// All that either keeps, of two records for the same face.
pub fn KeptCells.union(self, other: KeptCells) -> KeptCells {
  claim every i in 0..cell_count {
    result.passes[i] == @passes[i] or result.passes[i] == other.passes[i]
  }

  passes = List.filled_by(cell_count, i => {
    (own, others) = (@passes[i], other.passes[i])
    if (own?.spacing else 0) >= (others?.spacing else 0) { own } else { others }
  })

  KeptCells { passes }
}

// From the maker's side: whatever is done to the rest of the face, by a stroke or by Undo or Redo,
// a kept cell isn't ringed unless something of its color is taken away within 3.2 mm of it.
// `earlier` is what Undo or Redo remembers.
pub proof fn kept_stays_kept(
  kept: KeptCells,
  earlier: KeptCells,
  before: Face,
  after: Face,
  spacing: Spacing,
  cell: Int,
) {
  spec x = cell % cells_across
  spec y = cell / cells_across

  require 0 <= cell < cell_count and kept.standings(before, spacing)[cell] == :kept
  require loses_nothing_near(before, after, x, y)

  spec left = kept.after_change(before, after, spacing)

  claim left.standings(after, spacing)[cell] != :ringed
  claim left.union(earlier.without_stale(after, spacing)).standings(after, spacing)[cell] != :ringed

  if kept.passes[cell] is some(pass) {
    is_not_narrowed_from_afar(before, after, x, y, nib_width(pass.spacing))
  }
}

// But a line or gap that has been made thinner isn't let off.
pub proof fn narrowed_detail_is_ringed(
  kept: KeptCells,
  before: Face,
  after: Face,
  spacing: Spacing,
  cell: Int,
  span: Span,
) {
  spec x = cell % cells_across
  spec y = cell / cells_across

  require 0 <= cell < cell_count and too_fine(after, spacing)[cell]
  require span.has_shrunk(before, after, x, y) and span.high - span.low - 1 <= nib_width(spacing)

  claim kept.after_change(before, after, spacing).standings(after, spacing)[cell] == :ringed

  if kept.passes[cell] is some(pass) and pass.spacing >= spacing {
    shrinking_is_noticed(before, after, x, y, span, nib_width(pass.spacing))
  }
}

// Nor does keeping one detail hide the next: a cell that was bold when Keep was pressed is ringed
// if it's too fine later.
pub proof fn later_detail_is_ringed(before: Face, after: Face, spacing: Spacing, cell: Int) {
  require 0 <= cell < cell_count
  require not too_fine(before, spacing)[cell] and too_fine(after, spacing)[cell]

  spec kept = KeptCells.nothing().with_all(before, spacing).after_change(before, after, spacing)

  claim kept.standings(after, spacing)[cell] == :ringed
}
