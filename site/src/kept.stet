// The fine detail on one face that its maker has chosen to keep. It's recorded cell by cell, so
// that fine detail that's drawn later is still ringed.
import ./detail { Gauge, Spacing, too_fine }
import ./face { Face, cell_count, cells_across }

// A cell's color when it was kept, and the widest stripes that it has been kept for.
pub data Pass { is_ink: Bool, spacing: Spacing }

// These are in the order of `Face.cells`.
pub data Kept { passes: List<Pass?> } where passes.size == cell_count

// A cell that's too fine is either kept or ringed.
pub type Standing = bold | kept | ringed

pub fn Kept.nothing() -> Kept { Kept { passes: List.filled(cell_count, none) } }

pub fn Kept.covers(self, face: Face, spacing: Spacing, cell: Int) -> Bool {
  @passes[cell] is some(pass) and pass.is_ink == face.cells[cell] and spacing <= pass.spacing
}

pub fn Kept.standings(self, face: Face, spacing: Spacing) -> List<Standing> {
  fine = too_fine(face, spacing)
  List.filled_by(cell_count, i => {
    if not fine[i] { :bold } else if @covers(face, spacing, i) { :kept } else { :ringed }
  })
}

// Keeps all that is ringed as well.
pub fn Kept.with_all(self, face: Face, spacing: Spacing) -> Kept {
  standings = @standings(face, spacing)
  passes = List.filled_by(cell_count, i => {
    if standings[i] == :ringed { some(Pass { is_ink: face.cells[i], spacing }) } else { @passes[i] }
  })

  Kept { passes }
}

// What is still kept once the face has changed. A cell that has been rubbed out or made bold is
// forgotten, or it would let off whatever is drawn there next. One that's only bold because the
// stripes are now finer isn't.
pub fn Kept.left_on(self, face: Face, spacing: Spacing) -> Kept {
  gauges = List.filled_by(6, i => Gauge(6 + 2 * i))
  passes = List.filled_by(cell_count, i => {
    pass = try @passes[i]
    (x, y) = (i % cells_across, i / cells_across)
    is_left = pass.is_ink == face.cells[i]
      and [spacing, pass.spacing].any(it => gauges[(it - 6) / 2].is_too_fine(face, x, y))
    if is_left { some(pass) } else { none }
  })

  Kept { passes }
}

// All that either keeps, of two records for the same face.
pub fn Kept.joined(self, other: Kept) -> Kept {
  passes = List.filled_by(cell_count, i => {
    (own, others) = (@passes[i], other.passes[i])
    if (own?.spacing else 0) >= (others?.spacing else 0) { own } else { others }
  })

  Kept { passes }
}
