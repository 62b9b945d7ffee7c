// The words in which claims say that taking out one patch leaves the others whole.
part of patches

// `left` has nothing but cells of the area, and has all of each patch that has no chosen cell.
spec fn has_other_patches(left: Area, area: Area, face: Face, chosen: Area) -> Bool {
  is_within(left, area) and every part: Area {
    if is_apart(part, face, area) and are_disjoint(part, chosen) { are_alike_in(part, left, area) }
  }
}

// No cell of the rest of the area touches a cell of its own color in `part`.
pub spec fn is_apart(part: Area, face: Face, area: Area) -> Bool {
  every x in 0..cells_across {
    every y in 0..cells_across {
      not area.has(x, y) or part.has(x, y) or has_no_neighbor_in(part, face, x, y)
    }
  }
}

// No cell of `part` touches this one and has its color.
pub spec fn has_no_neighbor_in(part: Area, face: Face, x: Int, y: Int) -> Bool {
  every it in neighborhood {
    not part.has(x + it.0, y + it.1) or face.is_ink(x + it.0, y + it.1) != face.is_ink(x, y)
  }
}

spec fn is_within(one: Area, other: Area) -> Bool {
  every i in 0..cell_count { not one.cells[i] or other.cells[i] }
}

pub spec fn are_disjoint(one: Area, other: Area) -> Bool {
  every i in 0..cell_count { not one.cells[i] or not other.cells[i] }
}

spec fn are_alike_in(part: Area, one: Area, other: Area) -> Bool {
  every i in 0..cell_count { not part.cells[i] or one.cells[i] == other.cells[i] }
}
