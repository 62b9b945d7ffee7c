// Finds the parts of a drawing that are joined together by cells of one color.
import ./area { Area, Patch, neighborhood }
import ./face { Face, cells_across, is_in_disc, is_on_pad }

// The square of cells that are within `reach` of this one, both across and down.
pub fn cells_around(x: Int, y: Int, reach: Int) -> Patch {
  width = 2 * reach + 1
  List.filled_by(width * width, i => (x - reach + i % width, y - reach + i / width))
}

pub fn is_near_outline(face: Face, x: Int, y: Int, reach: Int) -> Bool {
  cells_around(x, y, reach).any(it => face.is_ink(it.0, it.1) != face.is_ink(x, y))
}

// The cells of a round dot, from the top left corner of its square.
pub fn dot(width: Int) -> Patch {
  square = List.filled_by(width * width, i => (i % width, i / width))
  square.filter(cell => is_in_disc(width, cell.0, cell.1))
}

// The area of all the marks that don't touch `ringed`. A mark is a connected patch of either color,
// other than the paper that runs off the pad.
pub fn marks_clear_of(face: Face, ringed: Area) -> Area {
  var marks = Area.whole_pad()
  for y in 0..cells_across {
    for x in 0..cells_across {
      if marks.has(x, y) and (ringed.touches(x, y) or runs_off(face, x, y)) {
        _ = remove_patch(edit marks, face, x, y)
      }
    }
  }

  marks
}

fn runs_off(face: Face, x: Int, y: Int) -> Bool {
  not face.is_ink(x, y) and neighborhood.any(it => not is_on_pad(x + it.0, y + it.1))
}

// Splits an area into its connected patches of either color.
pub fn patches_of(face: Face, take area: Area) -> List<Patch> {
  var patches = List<Patch>()
  for y in 0..cells_across {
    for x in 0..cells_across {
      if area.has(x, y) { patches.push(remove_patch(edit area, face, x, y)) }
    }
  }

  patches
}

fn remove_patch(edit area: Area, face: Face, start_x: Int, start_y: Int) -> Patch {
  is_ink = face.is_ink(start_x, start_y)
  var patch = Patch(), waiting: Patch = [(start_x, start_y)]
  while waiting.pop() is some((x, y)) {
    if area.has(x, y) and face.is_ink(x, y) == is_ink {
      area.remove(x, y)
      patch.push((x, y))
      for (across, down) in neighborhood { waiting.push((x + across, y + down)) }
    }
  }

  patch
}

// An area, with all that can be reached from it in this many moves without changing color.
pub fn with_shoulders(face: Face, take area: Area, reach: Int) -> Area {
  for _ in 0..reach {
    area = Area.on_pad_where((x, y) => {
      neighborhood.any(
        it => area.has(x + it.0, y + it.1) and face.is_ink(x + it.0, y + it.1) == face.is_ink(x, y)
      )
    })
  }

  area
}
