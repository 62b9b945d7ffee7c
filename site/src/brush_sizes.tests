// The warning and Thicken, from the maker's side: marks are made with the real brush, at any slant,
// in ink and with the eraser, and are judged only by the size of the brush.
import random
import ./helpers/faces { dab, ground_for, line }
import ./detail { Gauge, Spacing, too_fine }
import ./face { Face }
import ./geometry { Point, Pose, point, polar }
import ./mend { mended }

// Lengths are in millimeters, and a mark's points are measured from `pose`.
type Trial { face: Face, spacing: Spacing, is_ink: Bool, pose: Pose }

fn Trial.two_stripes(self) -> F64 { 0.2 * F64(@spacing) }

fn Trial.mark(edit self, from: Point, to: Point, brush: F64) {
  line(edit @face, @pose.to_stage(from), @pose.to_stage(to), brush, is_ink: @is_ink)
}

fn Trial.is_too_fine(self) -> Bool { too_fine(@face, @spacing).has(true) }

// Tries each spacing in each color. `share` is from 0 to 1, for a test to size its mark by.
fn for_trials(seed: u64, try_one: fn(edit Trial, F64)) {
  var rng = random.new(seed)
  for spacing in [6, 8, 10, 12, 14, 16] {
    for is_ink in [true, false] {
      pose = Pose {
        rivet: polar(8.0 * rng.float(), 360.0 * rng.float()),
        tilt: 360.0 * rng.float(),
      }

      var trial = Trial { face: ground_for(is_ink), spacing, is_ink, pose }
      try_one(edit trial, rng.float())
    }
  }
}

// From 0.8 mm over two stripes up to the widest brush, and most often near the limit.
fn Trial.bold_brush(self, share: F64) -> F64 {
  least = @two_stripes() + 0.8
  least + (12.0 - least) * share * share * share
}

type Shape = dot | straight | curved

test "a lone dot, line or gentle curve from a bold brush is never too fine" (seed: u64, size: u8) {
  set_time_limit(120s)
  shape = each(Shape.dot, Shape.straight, Shape.curved)
  step = if shape == :dot { 0.0 } else { 2.0 - F64(size) / 150.0 }
  bend = if shape == :curved { 0.025 } else { 0.0 }
  path = List.filled_by(13, i => step * F64(i - 6)).map(x => point(x, bend * x * x))
  for_trials(seed, (edit trial, share) => {
    for i in 1..path.size { trial.mark(path[i - 1], path[i], trial.bold_brush(share)) }
    expect not trial.is_too_fine()
  })
}

// These include the ties, where a dot's edge runs through the very middle of some cells.
test "the smallest bold dot passes wherever it lies in a cell" {
  set_time_limit(120s)
  (spacing, is_ink) = (each(6, 8, 10, 12, 14, 16), each(true, false))
  for batch in 0..16 {
    var face = ground_for(is_ink)
    for i in 0..25 {
      place = point(F64(i % 5 - 2), F64(i / 5 - 2)).times(9.68)
      nudge = point(F64(batch % 4), F64(batch / 4)).times(0.02)
      dab(edit face, place.plus(nudge), 0.2 * F64(spacing) + 0.8, is_ink: is_ink)
    }

    expect not too_fine(face, spacing).has(true)
  }
}

test "a lone dot or line from a brush under two stripes wide is too fine" (seed: u64, size: u8) {
  set_time_limit(120s)
  for_trials(seed, (edit trial, share) => {
    widest = trial.two_stripes() - 0.4
    trial.mark(Point {}, point(F64(size) / 16.0, 0.0), widest - (widest - 0.8) * share * share)
    expect trial.is_too_fine()
  })
}

// The cells can't tell this line from a wider one. finest_lines.tests has it show in the fans.
fn Trial.may_pass(self, brush: F64) -> Bool {
  is_near_diagonal = (@pose.tilt.floor_mod(90.0) - 45.0).abs() < 9.0
  [8, 14].has(@spacing) and brush > @two_stripes() - 0.6 and is_near_diagonal
}

test "a diagonal 0.4 mm under two stripes can have the very cells of one that is two stripes" {
  (thin, wide) = each((1.2, 1.6), (2.4, 2.8))
  faces = [thin, wide].map(brush => {
    var face = Face.blank()
    line(edit face, point(-40.0, -40.0), point(40.0, 40.0), brush)
    face
  })

  expect faces[0] == faces[1]
}

test "every cell of a thin line or gap is too fine, at any slant" (seed: u64) {
  set_time_limit(120s)
  for_trials(seed, (edit trial, share) => {
    (ground, gauge) = (copy trial.face, Gauge(trial.spacing))
    widest = trial.two_stripes() - 0.4
    brush = widest - (widest - 0.8) * share * share
    trial.mark(point(-12.0, 0.0), point(12.0, 0.0), brush)
    cells = List.filled_by(170 * 170, i => i).filter(i => trial.face.cells[i] != ground.cells[i])
    missed = cells.count(i => not gauge.is_too_fine(trial.face, i % 170, i / 170))
    expect cells.size >= 80
    expect missed == 0 or trial.may_pass(brush)
  })
}

fn Trial.marked_cells(self) -> Int { @face.cells.count(is_ink => is_ink == @is_ink) }

// A speck that lands on fewer than its usual four cells may only fill a step in the ragged edge.
test "a whole speck that touches a bold dot is too fine" (seed: u64) {
  set_time_limit(120s)
  for_trials(seed, (edit trial, share) => {
    speck = point(trial.bold_brush(share) / 2.0 + 0.4, 0.0)
    trial.mark(Point {}, Point {}, trial.bold_brush(share))
    in_dot = trial.marked_cells()
    trial.mark(speck, speck, 0.8)
    expect trial.is_too_fine() or trial.marked_cells() - in_dot < 4
  })
}

// This gap is so short that the nib can sometimes reach all of it from its two ends. It would be
// the first to be lost if ragged edges were let off too freely.
test "a narrow gap between two bold dots is never taken for a ragged edge" (seed: u64) {
  set_time_limit(120s)
  for_trials(seed, (edit trial, share) => {
    brush = trial.bold_brush(share)
    for at in [Point {}, point(brush + trial.two_stripes() - 0.4, 0.0)] {
      trial.mark(at, at, brush)
    }

    expect trial.has_fine_gap(Gauge(trial.spacing))
      == trial.has_fine_gap(Gauge.strict(trial.spacing))
  })
}

fn Trial.has_fine_gap(self, gauge: Gauge) -> Bool {
  fine = gauge.too_fine(@face)
  any i in 0..fine.size { fine[i] and @face.cells[i] != @is_ink }
}

// Scribbles in both colors, close around the mark's place.
fn Trial.scribble(edit self, seed: u64) {
  var rng = random.new(seed)
  for i in 0..1 + rng.below(8) {
    ends = List.filled_by(2, _ => @pose.to_stage(polar(16.0 * rng.float(), 360.0 * rng.float())))
    line(edit @face, ends[0], ends[1], 0.8 + 3.2 * rng.float(), is_ink: @is_ink == (i % 4 != 3))
  }
}

test "Thicken clears the scribbles between two bold dots, and leaves the dots alone" (seed: u64) {
  set_time_limit(120s)
  for_trials(seed, (edit trial, share) => {
    brush = trial.bold_brush(share)
    clearing = brush + 2.0 * trial.two_stripes() + 0.8
    places = [-0.5, 0.5].map(side => point(side * (clearing + 0.8), 0.0))
    trial.scribble(seed)
    for at in places {
      dab(edit trial.face, trial.pose.to_stage(at), clearing, is_ink: not trial.is_ink)
      trial.mark(at, at, brush)
    }

    (fine, after) = (too_fine(trial.face, trial.spacing), mended(trial.face, trial.spacing))
    expect not too_fine(after, trial.spacing).has(true)
    for at in places {
      // This takes in the cells that touch the dot, so that nothing may join it.
      var area = Face.blank()
      dab(edit area, trial.pose.to_stage(at), brush + 0.8)
      cells = List.filled_by(fine.size, i => i).filter(i => area.cells[i])
      expect cells.any(i => fine[i]) or cells.all(i => after.cells[i] == trial.face.cells[i])
    }
  })
}
