// A face is a drawing in one ink, on a round pad of square cells.
import ./geometry { Point, point }

pub const cells_across = 170
pub const cell_count = cells_across * cells_across
pub const dots_per_cell = 4

// The cells are in rows from the top, and are true where there is ink.
pub data Face { cells: List<Bool> } where cells.size == cell_count

// Whether a cell is in the disc that fills a square of this width.
pub fn is_in_disc(width: Int, x: Int, y: Int) -> Bool {
  if not (0 <= x < width and 0 <= y < width) { return false }
  (across, down) = (2 * x + 1 - width, 2 * y + 1 - width)
  across * across + down * down <= width * width
}

pub fn is_on_pad(x: Int, y: Int) -> Bool { is_in_disc(cells_across, x, y) }

pub fn Face.blank() -> Face { Face { cells: List.filled(cell_count, false) } }

pub fn Face.inked_where(has_ink: fn(Int, Int) -> Bool) -> Face {
  var face = Face.blank()
  for y in 0..cells_across {
    for x in 0..cells_across { face.set(x, y, has_ink(x, y)) }
  }

  face
}

pub fn Face.is_blank(self) -> Bool { not @cells.has(true) }

pub fn Face.is_ink(self, x: Int, y: Int) -> Bool {
  0 <= x < cells_across and 0 <= y < cells_across and @cells[y * cells_across + x]
}

pub fn Face.set(edit self, x: Int, y: Int, is_ink: Bool) {
  if is_on_pad(x, y) { @cells[y * cells_across + x] = is_ink }
}

pub fn Face.inverted(self) -> Face { Face.inked_where((x, y) => not @is_ink(x, y)) }

pub fn mirrored(at: Point) -> Point { point(F64(cells_across) - at.x, at.y) }

// Drags a round brush in a straight line. The points and the width are in cells.
pub fn Face.stroke(edit self, from: Point, to: Point, width: F64, is_ink: Bool) {
  for y in to_cell(min(from.y, to.y) - width)..to_cell(max(from.y, to.y) + width + 1.0) {
    for x in to_cell(min(from.x, to.x) - width)..to_cell(max(from.x, to.x) + width + 1.0) {
      middle = point(F64(x) + 0.5, F64(y) + 0.5)
      if distance_to_line(middle, from, to) <= width / 2.0 { @set(x, y, is_ink) }
    }
  }
}

fn to_cell(position: F64) -> Int { position.to_int_clamped(0, cells_across) }

fn distance_to_line(at: Point, from: Point, to: Point) -> F64 {
  (line, offset) = (to.minus(from), at.minus(from))
  squared_length = line.x * line.x + line.y * line.y
  if squared_length == 0.0 { return offset.length() }
  share = (offset.x * line.x + offset.y * line.y) / squared_length
  at.distance_to(from.toward(to, share.clamp(0.0, 1.0)))
}
