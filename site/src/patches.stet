// Finds the parts of a drawing that are joined together by cells of one color.
import ./area { Area, Patch, neighborhood }
import ./face { Face, cell_count, cells_across, is_in_disc, is_on_pad }

part whole_patches

// The square of cells that are within `reach` of this one, both across and down.
pub fn cells_around(x: Int, y: Int, reach: Int) -> Patch {
  width = 2 * reach + 1
  List.filled_by(width * width, i => (x - reach + i % width, y - reach + i / width))
}

pub fn is_near_outline(face: Face, x: Int, y: Int, reach: Int) -> Bool {
  for down in y - reach..=y + reach {
    for across in x - reach..=x + reach {
      if face.is_ink(across, down) != face.is_ink(x, y) { return true }
    }
  }

  false
}

// The cells of a round dot, from the top left corner of its square.
pub fn dot(width: Int) -> Patch {
  square = List.filled_by(width * width, i => (i % width, i / width))
  square.filter(cell => is_in_disc(width, cell.0, cell.1))
}

// The area of all the marks that don't touch `ringed`. A mark is a connected patch of either color,
// other than the paper that runs off the pad.
pub fn marks_clear_of(face: Face, ringed: Area) -> Area {
  var marks = Area.whole_pad()
  for y in 0..cells_across {
    for x in 0..cells_across {
      if marks.has(x, y) and (ringed.touches(x, y) or runs_off(face, x, y)) {
        _ = remove_patch(edit marks, face, x, y)
      }
    }
  }

  marks
}

fn runs_off(face: Face, x: Int, y: Int) -> Bool {
  not face.is_ink(x, y) and neighborhood.any(it => not is_on_pad(x + it.0, y + it.1))
}

// Splits an area into its connected patches of either color.
pub fn patches_of(face: Face, take area: Area) -> List<Patch> {
  var patches = List<Patch>()
  for y in 0..cells_across {
    for x in 0..cells_across {
      if area.has(x, y) { patches.push(remove_patch(edit area, face, x, y)) }
    }
  }

  patches
}

// Takes out of an area each connected patch of either color that has one of the chosen cells.
pub fn without_patches_at(face: Face, take area: Area, chosen: Area) -> Area {
  claim has_other_patches(result, old area, face, chosen)

  for y in 0..cells_across {
    for x in 0..cells_across {
      if area.has(x, y) and chosen.has(x, y) { _ = remove_patch(edit area, face, x, y) }
    }
  }

  area
}

// Takes the patch that has this cell out of an area, and returns it.
fn remove_patch(edit area: Area, face: Face, start_x: Int, start_y: Int) -> Patch {
  claim is_within(area, old area)
  claim every part: Area {
    if is_apart(part, face, old area) and not part.has(start_x, start_y) {
      are_alike_in(part, area, old area)
    }
  }

  is_ink = face.is_ink(start_x, start_y)
  var patch = Patch(), waiting: Patch = [(start_x, start_y)]
  while waiting.pop() is some((x, y)) {
    invariant is_within(area, old area)
    invariant every part: Area {
      if is_apart(part, face, old area) and not part.has(start_x, start_y) {
        are_alike_in(part, area, old area) and every it in waiting {
          not part.has(it.0, it.1) or face.is_ink(it.0, it.1) != is_ink
        }
      }
    }

    if area.has(x, y) and face.is_ink(x, y) == is_ink {
      area.remove(x, y)
      patch.push((x, y))
      prove every part: Area {
        if is_apart(part, face, old area) and not part.has(start_x, start_y) {
          has_no_neighbor_in(part, face, x, y)
        }
      }

      for (across, down) in neighborhood { waiting.push((x + across, y + down)) }
    }
  }

  patch
}

// An area, with all that can be reached from it in this many moves without changing color.
pub fn with_shoulders(face: Face, take area: Area, reach: Int) -> Area {
  if area.is_empty() { return area }
  for _ in 0..reach {
    area = Area.on_pad_where((x, y) => {
      neighborhood.any(
        it => area.has(x + it.0, y + it.1) and face.is_ink(x + it.0, y + it.1) == face.is_ink(x, y)
      )
    })
  }

  area
}
