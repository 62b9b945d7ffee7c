// Tells a drawing's separate marks apart. An area of the pad is a Face with ink on just that area.
import ./face { Face, cells_across, is_on_pad }

const steps = [(-1, -1), (0, -1), (1, -1), (-1, 0), (0, 0), (1, 0), (-1, 1), (0, 1), (1, 1)]

pub fn touches(area: Face, x: Int, y: Int) -> Bool {
  steps.any(step => area.is_ink(x + step.0, y + step.1))
}

// The square of cells that are within `reach` of this one, both across and down.
pub fn cells_around(x: Int, y: Int, reach: Int) -> List<(Int, Int)> {
  width = 2 * reach + 1
  List.filled_by(width * width, i => (x - reach + i % width, y - reach + i / width))
}

// The area of all the marks that don't touch `ringed`. A mark is a connected patch of either color,
// other than the paper that runs off the pad.
pub fn marks_clear_of(face: Face, ringed: Face) -> Face {
  var marks = Face.blank().inverted()
  for y in 0..cells_across {
    for x in 0..cells_across {
      if marks.is_ink(x, y) and (touches(ringed, x, y) or runs_off(face, x, y)) {
        remove_patch(edit marks, face, x, y)
      }
    }
  }

  marks
}

fn runs_off(face: Face, x: Int, y: Int) -> Bool {
  not face.is_ink(x, y) and steps.any(step => not is_on_pad(x + step.0, y + step.1))
}

fn remove_patch(edit area: Face, face: Face, start_x: Int, start_y: Int) {
  is_ink = face.is_ink(start_x, start_y)
  var waiting: List<(Int, Int)> = [(start_x, start_y)]
  while waiting.pop() is some((x, y)) {
    if area.is_ink(x, y) and face.is_ink(x, y) == is_ink {
      area.set(x, y, false)
      for step in steps { waiting.push((x + step.0, y + step.1)) }
    }
  }
}
