// The fine detail on one face that its maker has chosen to keep. It's recorded cell by cell, so
// that fine detail that's drawn later is still ringed.
import ./detail { Spacing, too_fine }
import ./face { Face, cell_count }

// A cell's color when it was kept, and the widest stripes that it has been kept for.
pub data Pass { is_ink: Bool, spacing: Spacing }

// These are in the order of `Face.cells`.
pub data Kept { passes: List<Pass?> } where passes.size == cell_count

// A cell that's too fine is either kept or ringed.
pub type Standing = bold | kept | ringed

pub fn Kept.nothing() -> Kept { Kept { passes: List.filled(cell_count, none) } }

pub fn Kept.covers(self, face: Face, spacing: Spacing, cell: Int) -> Bool {
  @passes[cell] is some(pass) and pass.is_ink == face.cells[cell] and spacing <= pass.spacing
}

pub fn Kept.standings(self, face: Face, spacing: Spacing) -> List<Standing> {
  fine = too_fine(face, spacing)
  List.filled_by(cell_count, i => {
    if not fine[i] { :bold } else if @covers(face, spacing, i) { :kept } else { :ringed }
  })
}

// Keeps all that is ringed as well.
pub fn Kept.with_all(self, face: Face, spacing: Spacing) -> Kept {
  standings = @standings(face, spacing)
  passes = List.filled_by(cell_count, i => {
    if standings[i] == :ringed { some(Pass { is_ink: face.cells[i], spacing }) } else { @passes[i] }
  })

  Kept { passes }
}
