// Measures how wide a line or a gap is at one of its cells, to tell whether it has been narrowed.
import ./bulge { Position }
import ./detail { NibWidth }
import ./face { Face }

pub table Way | across: Int | down: Int {
  level       | 1           | 0
  upright     | 0           | 1
  falling     | 1           | 1
  rising      | 1           | -1
}

type Side = Int where it == -1 or it == 1

fn Way.is_ink_at(self, face: Face, x: Position, y: Position, steps: Int) -> Bool {
  face.is_ink(x + steps * @across, y + steps * @down)
}

// Whether some row of one color through this cell has got shorter, and is now within the limit. A
// line that's only shortened is still long, so this holds just at its very end.
pub fn is_narrowed(before: Face, after: Face, x: Position, y: Position, limit: NibWidth) -> Bool {
  Way.all.any(way => {
    width = way.width(after, x, y, limit)
    width <= limit and width < way.width(before, x, y, limit)
  })
}

// It counts no more than `limit` cells on each side.
fn Way.width(self, face: Face, x: Position, y: Position, limit: NibWidth) -> Int {
  @run(face, x, y, -1, limit) + 1 + @run(face, x, y, 1, limit)
}

fn Way.run(self, face: Face, x: Position, y: Position, side: Side, limit: NibWidth) -> Int {
  claim 0 <= result <= limit
  claim every steps in 1..=result { @is_ink_at(face, x, y, side * steps) == face.is_ink(x, y) }
  claim result == limit or @is_ink_at(face, x, y, side * (result + 1)) != face.is_ink(x, y)

  for steps in 1..=limit {
    if @is_ink_at(face, x, y, side * steps) != face.is_ink(x, y) { return steps - 1 }
  }

  limit
}

// All that had this cell's color within eight cells of it, across and down, still has.
pub spec fn loses_nothing_near(before: Face, after: Face, x: Position, y: Position) -> Bool {
  every down in y - 8..=y + 8 {
    every across in x - 8..=x + 8 {
      before.is_ink(across, down) != before.is_ink(x, y)
        or after.is_ink(across, down) == before.is_ink(x, y)
    }
  }
}

pub proof fn is_not_narrowed_from_afar(
  before: Face,
  after: Face,
  x: Position,
  y: Position,
  limit: NibWidth,
) {
  require loses_nothing_near(before, after, x, y)

  claim after.is_ink(x, y) == before.is_ink(x, y) and not is_narrowed(before, after, x, y, limit)

  prove every way: Way {
    way.width(after, x, y, limit) >= way.width(before, x, y, limit)
  } by {
    run_is_no_shorter(before, after, x, y, way, -1, limit)
    run_is_no_shorter(before, after, x, y, way, 1, limit)
  }
}

proof fn keeps_color(before: Face, after: Face, x: Position, y: Position, across: Int, down: Int) {
  require loses_nothing_near(before, after, x, y)
  require x - 8 <= across <= x + 8 and y - 8 <= down <= y + 8
  require before.is_ink(across, down) == before.is_ink(x, y)

  claim after.is_ink(across, down) == before.is_ink(x, y)
}

proof fn run_is_no_shorter(
  before: Face,
  after: Face,
  x: Position,
  y: Position,
  way: Way,
  side: Side,
  limit: NibWidth,
) {
  require loses_nothing_near(before, after, x, y)

  claim way.run(after, x, y, side, limit) >= way.run(before, x, y, side, limit)

  spec steps = way.run(after, x, y, side, limit) + 1
  if steps <= way.run(before, x, y, side, limit) {
    keeps_color(before, after, x, y, x + side * steps * way.across, y + side * steps * way.down)
  }
}

// Two places on either side of a cell, in steps from it.
pub spec data Span { way: Way, low: Int, high: Int }

// The other color is now at both places. The cell's own used to fill all between, and one of them.
pub spec fn Span.has_shrunk(self, before: Face, after: Face, x: Position, y: Position) -> Bool {
  is_ink = after.is_ink(x, y)
  -8 <= @low < 0 < @high <= 8
    and @way.is_ink_at(after, x, y, @low) != is_ink
    and @way.is_ink_at(after, x, y, @high) != is_ink
    and (@way.is_ink_at(before, x, y, @low) == is_ink
      or @way.is_ink_at(before, x, y, @high) == is_ink)
    and every steps in @low + 1..@high { @way.is_ink_at(before, x, y, steps) == is_ink }
}

pub proof fn shrinking_is_noticed(
  before: Face,
  after: Face,
  x: Position,
  y: Position,
  span: Span,
  limit: NibWidth,
) {
  require span.has_shrunk(before, after, x, y) and span.high - span.low - 1 <= limit

  claim is_narrowed(before, after, x, y, limit)

  spec way = span.way
  prove way.is_ink_at(before, x, y, 0) == after.is_ink(x, y)
  prove way.run(after, x, y, -1, limit) < -span.low and way.run(after, x, y, 1, limit) < span.high
  prove way.run(before, x, y, -1, limit) >= -span.low - 1
    and way.run(before, x, y, 1, limit) >= span.high - 1
  prove way.width(after, x, y, limit) < way.width(before, x, y, limit)
}
