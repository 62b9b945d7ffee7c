// An area is a set of cells, whatever is drawn on them.
import ./face { cell_count, cells_across, is_on_pad }

// These are in the order of `Face.cells`, and are true for each cell of the area.
pub data Area { cells: List<Bool> } where cells.size == cell_count

// A few cells, each as (x, y). It's quicker to go through than an Area, and may run off the pad.
pub type Patch = List<(Int, Int)>

// A cell and the eight round it, as distances across and down.
pub const neighborhood = [
  (-1, -1), (0, -1), (1, -1), (-1, 0), (0, 0), (1, 0), (-1, 1), (0, 1), (1, 1),
]

pub fn Area.empty() -> Area { Area { cells: List.filled(cell_count, false) } }

pub fn Area.whole_pad() -> Area { Area.on_pad_where((_, _) => true) }

pub fn Area.on_pad_where(has_cell: fn(Int, Int) -> Bool) -> Area {
  claim every i in 0..cell_count {
    result.cells[i]
      == (is_on_pad(i % cells_across, i / cells_across)
        and has_cell(i % cells_across, i / cells_across))
  }

  // In a browser these loops are quicker than List.filled_by.
  var area = Area.empty()
  for y in 0..cells_across {
    for x in 0..cells_across {
      invariant every i in 0..cell_count {
        area.cells[i]
          == (i < y * cells_across + x
            and is_on_pad(i % cells_across, i / cells_across)
            and has_cell(i % cells_across, i / cells_across))
      }

      if has_cell(x, y) { area.add(x, y) }
    }
  }

  area
}

pub fn Area.is_empty(self) -> Bool { not @cells.has(true) }

pub fn Area.has(self, x: Int, y: Int) -> Bool {
  0 <= x < cells_across and 0 <= y < cells_across and @cells[y * cells_across + x]
}

pub fn Area.touches(self, x: Int, y: Int) -> Bool {
  neighborhood.any(it => @has(x + it.0, y + it.1))
}

// Like a brush, this passes over any cell that's off the pad.
pub fn Area.add(edit self, x: Int, y: Int) {
  if is_on_pad(x, y) { @cells[y * cells_across + x] = true }
}

pub fn Area.add_all(edit self, patch: Patch) {
  for (x, y) in patch { @add(x, y) }
}

pub fn Area.remove(edit self, x: Int, y: Int) {
  if @has(x, y) { @cells[y * cells_across + x] = false }
}

pub fn Area.union(self, other: Area) -> Area {
  Area.on_pad_where((x, y) => @has(x, y) or other.has(x, y))
}

pub fn Area.without(self, other: Area) -> Area {
  Area.on_pad_where((x, y) => @has(x, y) and not other.has(x, y))
}

test "an area holds what is added to it, but nothing that's off the round pad" {
  var area = Area.empty()
  area.add_all([(85, 85), (86, 85), (0, 0), (-1, 85)])
  area.remove(86, 85)
  expect area.cells.count(it => it) == 1 and area.has(85, 85)
  expect area.touches(86, 86) and not area.touches(87, 85)

  rest = Area.whole_pad().without(area)
  expect rest.has(0, 85) and not rest.has(85, 85) and not rest.has(0, 0)
  expect rest.union(area) == Area.whole_pad()
}
