// A design as a short text that can be saved or put in a link: a version, the spacing, the seed and
// the two faces, with dots between them.
import codec
import ./design { Design }
import ./detail { Spacing }
import ./face { Face, cell_count, cells_across }

pub fn to_code(design: Design) -> Text {
  "1.{design.spacing}.{design.seed}.{packed(design.first)}.{packed(design.second)}"
}

pub fn from_code(code: Str) -> Design? {
  ["1", spacing, seed, first, second] = code.split('.').list() else return none
  Design {
    first: try unpacked(first),
    second: try unpacked(second),
    spacing: try Spacing.of(try spacing.to_int()),
    seed: try u16.of(try seed.to_int()),
  }
}

// Each byte is the length of a run, of blank cells and of ink by turns. An empty run splits one
// that is too long for a byte.
fn packed(face: Face) -> Text {
  var runs: List<u8> = [0]
  for is_ink in face.cells {
    if is_ink != (runs.size % 2 == 0) { runs.push(0) }
    if runs[runs.size - 1] == 255 { runs.extend([0, 0]) }
    runs[runs.size - 1] += 1
  }

  codec.base64_url(runs)
}

fn unpacked(text: Str) -> Face? {
  runs = try codec.from_base64(text)
  if runs.sum(run => Int(run)) != cell_count { return none }
  var cells = List<Bool>()
  for i, run in runs { cells.grow_by(run, i % 2 == 1) }

  // A link can be written by hand, and this leaves out any ink that it puts off the pad.
  Face.inked_where((x, y) => cells[y * cells_across + x])
}
