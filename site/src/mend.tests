// The rules of "Thicken", without a page. thicken_button.tests has it as a maker meets it.
import random
import ./helpers/faces { dab, eyes_and_mouth, ground_for, line }
import ./detail { nib_width, too_fine }
import ./face { Face, cell_count, cells_across, is_on_pad }
import ./geometry { Point, Pose, point, polar }
import ./kept_cells { KeptCells }
import ./masks { blank_mask }
import ./patches { cells_around }

fn with_path(take face: Face, path: [Point], brush: F64, is_ink: Bool = true) -> Face {
  for i in 1..path.size { line(edit face, path[i - 1], path[i], brush, is_ink: is_ink) }
  face
}

// A stroke that meets or crosses the pad's middle makes a V or an X while Mirror is on.
type Shape = straight | curve | vee | cross

fn Shape.path(self, width: F64, height: F64) -> List<Point> {
  (left, right) = (point(-width, height), point(width, height))
  match self {
    :straight => [left, right]
    :curve => List.filled_by(13, i => point(F64(2 * i - 12), height * F64((i - 6).pow(2)) / 36.0))
    :vee => [left, Point {}, right]
    :cross => [left, left.times(-1.0), Point {}, right, right.times(-1.0)]
  }
}

data Scribble { from: (u8, u8), to: (u8, u8), width: u8, is_ink: Bool }

fn scribbled(take face: Face, scribbles: [Scribble]) -> Face {
  for it in scribbles {
    (from, to) = (point(F64(it.from.0), F64(it.from.1)), point(F64(it.to.0), F64(it.to.1)))
    face.stroke(from, to, F64(1 + it.width % 16), it.is_ink)
  }

  face
}

// Six whiskers from the 1.2 mm brush, whose roots are close together on either side of a nose.
fn cat(is_ink: Bool) -> Face {
  var face = ground_for(is_ink)
  dab(edit face, point(0.0, 0.0), 8.0, is_ink: is_ink)
  for side in [-1.0, 1.0] {
    for tilt in [-1.0, 0.0, 1.0] {
      (root, tip) = (point(3.0 * side, 2.0 * tilt + 0.2), point(22.0 * side, 6.0 * tilt + 0.2))
      line(edit face, root, tip, 1.2, is_ink: is_ink)
    }
  }

  face
}

// Whether all that was drawn still has its color, and is joined up by cells of that color.
fn is_whole(face: Face, drawn: Face, is_ink: Bool) -> Bool {
  first = drawn.cells.find(true) else panic("something was drawn")
  var reached = Face.blank()
  var waiting: List<(Int, Int)> = [(first % cells_across, first / cells_across)]
  while waiting.pop() is some((x, y)) {
    if face.is_ink(x, y) != is_ink or reached.is_ink(x, y) or not is_on_pad(x, y) { continue }
    reached.set(x, y, true)
    waiting.extend([(x - 1, y), (x + 1, y), (x, y - 1), (x, y + 1)])
  }

  every i in 0..cell_count { reached.cells[i] or not drawn.cells[i] }
}

fn is_cleared(face: Face, spacing: Spacing, kept: KeptCells) -> Bool {
  not kept.without_stale(face, spacing).standings(face, spacing).has(:ringed)
}

// Runs from 2 mm before the pad's middle, toward one side.
fn middle_row(face: Face, side: Int, is_ink: Bool) -> Text {
  columns = List.filled_by(22, i => if side > 0 { 80 + i } else { 89 - i })
  columns.map(x => if face.is_ink(x, 85) == is_ink { "#" } else { "." }).join("")
}

fn count_across(face: Face, y: Int, is_ink: Bool) -> Int {
  List.filled_by(30, i => face.is_ink(70 + i, y)).count(it => it == is_ink)
}

// Counts the cells that differ, other than in some columns.
fn changes_outside(face: Face, other: Face, left: Int, right: Int) -> Int {
  changed =
    Face.inked_where((x, y) => not (left <= x < right) and face.is_ink(x, y) != other.is_ink(x, y))
  changed.cells.count(it => it)
}

// Thicken clears the warning.

test "a thin line or gap is widened to two stripes, and no further" {
  is_ink = each(true, false)
  face = mended(Face.inked_where((x, y) => (40 <= x < 130 and y == 80) == is_ink), 8)
  expect face.is_ink(85, 80) == is_ink
  expect List.filled_by(40, i => face.is_ink(85, 60 + i)).count(it => it == is_ink) == 4
}

test "any scribble can be mended" (scribbles: List<Scribble>, coarseness: u8) {
  set_time_limit(120s)
  (face, spacing) = (scribbled(Face.blank(), scribbles), 6 + 2 * Int(coarseness % 6))
  expect not too_fine(mended(face, spacing), spacing).has(true)
}

test "a hole gives way by a cell if its wall at the pad's rim can't be mended otherwise" {
  var face = ground_for(false)
  dab(edit face, point(17.779, -22.385), 6.0, is_ink: false)
  after = mended(face, 12)
  expect too_fine(face, 12).has(true) and not too_fine(after, 12).has(true)
  expect after.cells.count(it => it) == face.cells.count(it => it) + 1
}

// It leaves a bold mark alone. brush_sizes.tests also tries that between dots of every size.

test "a bold drawing is left alone" {
  face = Face.inked_where((x, y) => 40 <= x < 60 and 70 <= y < 90)
  expect mended(face, 6) == face
}

test "a thin nose is thickened, and the eyes and mouth are exactly as they were" {
  var face = eyes_and_mouth()
  line(edit face, point(0.0, -4.0), point(0.0, 4.0), 0.8)
  after = mended(face, 8)
  expect not too_fine(after, 8).has(true)
  expect every y in 74..96 { after.is_ink(84, y) and after.is_ink(85, y) }
  expect Face.inked_where((x, y) => after.is_ink(x, y) and not (80 <= x < 90 and 70 <= y < 100))
    == eyes_and_mouth()
}

test "a thin line grows away from a bold dot that is just clear of it" {
  (side, is_ink) = (each(-1, 1), each(true, false))
  var face = ground_for(is_ink)
  line(edit face, point(0.0, -8.0), point(0.0, 8.0), 0.8, is_ink: is_ink)
  dab(edit face, point(4.0 * F64(side), 0.0), 4.0, is_ink: is_ink)
  expect too_fine(face, 8).count(it => it) == 2 * 42
  after = mended(face, 8)
  expect middle_row(after, side, is_ink) == "..####....##########.."
}

test "a thin line is cut where two bold dots leave it no room to grow" {
  is_ink = each(true, false)
  var face = ground_for(is_ink)
  line(edit face, point(0.0, -8.0), point(0.0, 8.0), 0.8, is_ink: is_ink)
  for x in [-4.0, 4.0] { dab(edit face, point(x, 0.0), 4.0, is_ink: is_ink) }
  after = mended(face, 8)
  expect not too_fine(after, 8).has(true)
  expect middle_row(after, each(-1, 1), is_ink) == "..........##########.."
  expect after.is_ink(85, 70) == is_ink and after.is_ink(85, 100) == is_ink
}

// It never breaks a lone line.

test "a thin smile or slit that's carved in a mask comes out whole" {
  path: List<Point> = match each(0..3) {
    0 => [point(-12.0, 8.0), point(0.0, 10.0), point(12.0, 8.0)]
    1 => [point(-12.0, 10.0), point(12.0, 8.0)]
    else => [point(-12.0, 8.0), point(12.0, 10.0)]
  }

  spacing = each(8, 12, 16)
  after = mended(with_path(blank_mask(), path, 0.8, is_ink: false), spacing)
  expect is_whole(after, with_path(Face.blank(), path, 0.8), false)
  expect not too_fine(after, spacing).has(true)
}

test "any lone thin line comes out whole, inked or carved, at any slant and spacing" (seed: u64) {
  set_time_limit(120s)
  var rng = random.new(seed)
  shape = Shape.all[rng.below(Shape.all.size)]
  pose = Pose { rivet: polar(3.0 * rng.float(), 360.0 * rng.float()), tilt: 360.0 * rng.float() }
  path = shape.path(2.0 + 12.0 * rng.float(), 2.0 + 14.0 * rng.float()).map(at => pose.to_stage(at))
  spacing = 6 + 2 * rng.below(6)
  brush = 0.4 * F64(2 + rng.below(spacing / 2 - 2))
  for is_ink in [true, false] {
    after = mended(with_path(ground_for(is_ink), path, brush, is_ink: is_ink), spacing)
    expect is_whole(after, with_path(Face.blank(), path, brush), is_ink)
    expect not too_fine(after, spacing).has(true)
  }
}

test "two thin lines that are too close to grow apart are run together, and neither goes" {
  (gap, is_ink) = (each(1..=3), each(true, false))
  drawn = Face.inked_where((x, y) => 50 <= x < 120 and (80 <= y < 82 or 0 <= y - 82 - gap < 2))
  expect is_whole(mended(if is_ink { copy drawn } else { drawn.inverted() }, 8), drawn, is_ink)
}

// It takes nothing from what is kept.

test "kept whiskers are exactly as they were when a later line is thickened, joined to them or not" {
  (is_ink, start) = (each(true, false), each(3.0, 12.0))
  var face = cat(is_ink)
  kept = KeptCells.nothing().with_all(face, 8)
  line(edit face, point(0.0, start), point(0.0, 24.0), 0.8, is_ink: is_ink)
  after = mended(face, 8, kept: kept)
  expect is_cleared(after, 8, kept) and count_across(after, 130, is_ink) == 4
  expect changes_outside(after, cat(is_ink), 80, 90) == 0
  expect changes_outside(mended(face, 8), cat(is_ink), 80, 90) > 100
}

test "a thin line grows away from a kept one beside it, though both hang from the same bar" {
  (side, is_ink) = (each(-1, 1), each(true, false))
  var face = ground_for(is_ink)
  line(edit face, point(-8.0, -8.0), point(8.0, -8.0), 4.0, is_ink: is_ink)
  line(edit face, point(2.4 * F64(side), -8.0), point(2.4 * F64(side), 8.0), 0.8, is_ink: is_ink)
  kept = KeptCells.nothing().with_all(face, 8)
  line(edit face, point(0.0, -8.0), point(0.0, 8.0), 0.8, is_ink: is_ink)
  expect middle_row(mended(face, 8, kept: kept), side, is_ink) == "..####....##.........."
}

test "a thin line that crowds a kept one moves off or goes, and isn't run together with it" {
  (gap, side, is_ink) = (each(1..=3), each(-1, 1), each(true, false))
  var face = ground_for(is_ink)
  line(edit face, point(0.0, -8.0), point(0.0, 8.0), 0.8, is_ink: is_ink)
  (kept, x) = (KeptCells.nothing().with_all(face, 8), 0.4 * F64(side * (gap + 2)))
  line(edit face, point(x, -6.0), point(x, 6.0), 0.8, is_ink: is_ink)
  expect middle_row(mended(face, 8, kept: kept), side, is_ink)
    == (if gap == 3 { "....##....####........" } else { "....##................" })
}

// The crossing's own corners are ringed gaps, and widening those may notch the later line.
test "a line that crosses a kept one is thickened on both sides, and leaves that one whole" {
  (slant, is_ink) = (each(0, 1), each(true, false))
  var face = ground_for(is_ink)
  line(edit face, point(0.0, -16.0), point(0.0, 16.0), 0.8, is_ink: is_ink)
  (kept, end) = (KeptCells.nothing().with_all(face, 8), point(12.0, 12.0 * F64(slant)))
  line(edit face, end.times(-1.0), end, 0.8, is_ink: is_ink)
  after = mended(face, 8, kept: kept)
  expect is_cleared(after, 8, kept)
  expect every y in 45..125 {
    after.is_ink(84, y) == is_ink and after.is_ink(85, y) == is_ink
  }

  expect every i in -28..28 {
    i.abs() < 10 or after.is_ink(85 + i, 85 + slant * i) == is_ink
  }

  expect [50, 120].map(y => count_across(after, y, is_ink)) == [2, 2]
}

test "a line that carries on from a kept one is thickened, and stays joined to it" {
  is_ink = each(true, false)
  var face = ground_for(is_ink)
  line(edit face, point(0.0, -12.0), point(0.0, 0.0), 0.8, is_ink: is_ink)
  kept = KeptCells.nothing().with_all(face, 8)
  line(edit face, point(0.0, 0.0), point(0.0, 12.0), 0.8, is_ink: is_ink)
  after = mended(face, 8, kept: kept)
  expect every y in 55..115 {
    after.is_ink(84, y) == is_ink and after.is_ink(85, y) == is_ink
  }

  expect [60, 80, 92, 110].map(y => count_across(after, y, is_ink)) == [2, 2, 4, 4]
}

test "kept whiskers stay whole and joined to the nose when a line across their roots is thickened" {
  set_time_limit(120s)
  (is_ink, x) = (each(true, false), each(4.4, 4.8, 5.2))
  face = with_path(cat(is_ink), [point(x, -12.0), point(x, 12.0)], 0.8, is_ink: is_ink)
  kept = KeptCells.nothing().with_all(cat(is_ink), 8).after_change(cat(is_ink), face, 8)
  after = mended(face, 8, kept: kept)
  expect is_whole(after, cat(true), is_ink)
  for y in [57, 112] {
    expect List.filled_by(20, i => after.is_ink(87 + i, y)).count(it => it == is_ink) == 4
  }
}

// This goes by what was ringed when Keep was pressed, since a crossing makes some of that bold.
test "whatever thin lines cross kept whiskers, Thicken leaves them whole, even twice" (seed: u64) {
  set_time_limit(120s)
  var rng = random.new(seed)
  (is_ink, spacing) = (rng.below(2) == 0, 8 + 2 * rng.below(5))
  var face = cat(is_ink), kept = KeptCells.nothing().with_all(cat(is_ink), spacing)
  fine = Face { cells: too_fine(face, spacing) }
  whiskers = Face.inked_where((x, y) => fine.is_ink(x, y) and face.is_ink(x, y) == is_ink)
  for _ in 0..1 + rng.below(2) {
    (middle, half) = (point(4.0 + 16.0 * rng.float(), 0.0), polar(12.0, 360.0 * rng.float()))
    crossed = with_path(face, [middle.minus(half), middle.plus(half)], 0.8, is_ink: is_ink)
    kept = kept.after_change(face, crossed, spacing)
    face = crossed
  }

  for _ in 0..2 {
    face = mended(face, spacing, kept: kept)
    kept = kept.without_stale(face, spacing)
    expect is_whole(face, whiskers, is_ink)
  }
}

test "any scribble over a kept one is mended, but for what is hemmed in by kept detail" (
  earlier: List<Scribble>,
  later: List<Scribble>,
  coarseness: u8,
) {
  set_time_limit(120s)
  spacing = 6 + 2 * Int(coarseness % 6)
  before = scribbled(cat(coarseness < 128), earlier)
  face = scribbled(before, later)
  kept = KeptCells.nothing().with_all(before, spacing).without_stale(face, spacing)
  after = mended(face, spacing, kept: kept)
  area = Face.inked_where((x, y) => kept.covers(face, spacing, y * cells_across + x))
  expect every i in 0..cell_count { not area.cells[i] or after.cells[i] == face.cells[i] }

  // The nib reaches its own width from a ringed cell, and so do the joins of what is kept.
  for i, standing in kept.standings(after, spacing) {
    if standing != :ringed { continue }
    near = cells_around(i % cells_across, i / cells_across, 2 * nib_width(spacing))
    expect near.any(((x, y)) => area.is_ink(x, y))
  }
}
