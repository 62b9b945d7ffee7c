// A face while it's being mended, and the stamp of the nib that mends one cell of it.
//
// Two areas are off limits to a stamp. What the maker has kept never changes. What is spared is up
// to the passes in mend.stet, which add to it as they go.
import ./area { Area, Patch }
import ./detail { Gauge, NibWidth }
import ./face { Face, cell_count, cells_across, is_on_pad }
import ./patches { dot }

pub type Workpiece {
  pub readonly original: Face,
  pub readonly face: Face,
  pub readonly gauge: Gauge,
  pub readonly kept: Area,
  pub spared: Area,
}
  // No pass can change a kept cell, even one that's added later.
  claim every i in 0..cell_count { not @kept.cells[i] or @face.cells[i] == @original.cells[i] }

pub fn Workpiece.new(face: Face, gauge: Gauge, kept: Area) -> Workpiece {
  Workpiece { original: face, face, gauge, kept, spared: Area.empty() }
}

pub fn Workpiece.is_ringed(self, x: Int, y: Int) -> Bool {
  not @kept.has(x, y) and @gauge.is_too_fine(@face, x, y)
}

pub fn Workpiece.ringed(self) -> Area {
  Area { cells: List.filled_by(cell_count, i => @is_ringed(i % cells_across, i / cells_across)) }
}

// This passes over a kept cell, but not a spared one.
pub fn Workpiece.set(edit self, x: Int, y: Int, is_ink: Bool) {
  if not @kept.has(x, y) { @face.set(x, y, is_ink) }
}

// Stamps the nib over a cell in the cell's own color, which makes it bold. If there's no room for
// that, the cell is stamped out with the other color, and spared so that it stays out. Returns the
// cells that the nib covered, or none if it had no room in either color.
pub fn Workpiece.stamp(edit self, x: Int, y: Int) -> Patch? {
  (is_ink, places) = (@face.is_ink(x, y), nib_places(@gauge.width, x, y))
  if @least_change(places, is_ink) is some(place) {
    @paint(place, is_ink)
    return place
  }

  place = try @least_change(places, not is_ink)
  @paint(place, not is_ink)
  @spared.add_all(place)
  place
}

// Leaves out any place that would change a cell that's kept, spared or off the pad.
fn Workpiece.least_change(self, places: [Patch], is_ink: Bool) -> Patch? {
  allowed = places.filter(place => place.all(((x, y)) => {
    @face.is_ink(x, y) == is_ink
      or (is_on_pad(x, y) and not @kept.has(x, y) and not @spared.has(x, y))
  }))

  allowed.min_by(place => place.count(((x, y)) => @face.is_ink(x, y) != is_ink))
}

fn Workpiece.paint(edit self, place: Patch, is_ink: Bool) {
  for (x, y) in place { @set(x, y, is_ink) }
}

// The cells under the nib, for each way of setting it so that it covers this one.
pub fn nib_places(width: NibWidth, x: Int, y: Int) -> List<Patch> {
  nib = dot(width)
  nib.map(tip => nib.map(cell => (x + cell.0 - tip.0, y + cell.1 - tip.1)))
}
