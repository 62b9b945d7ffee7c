import ./helpers/faces { dab, eyes_and_mouth, ground_for, line }
import ./detail { too_fine }
import ./face { Face }
import ./geometry { point }

fn with_whisker(take face: Face, height: F64, is_ink: Bool = true) -> Face {
  line(edit face, point(-6.0, height), point(6.0, height), 0.8, is_ink: is_ink)
  face
}

fn rings(kept: KeptCells, face: Face, spacing: Spacing = 8) -> List<Bool> {
  kept.standings(face, spacing).map(it => it == :ringed)
}

test "a kept line or gap has no ring, and one that's drawn later has its own" {
  is_ink = each(true, false)
  face = with_whisker(ground_for(is_ink), -24.0, is_ink: is_ink)
  expect rings(KeptCells.nothing(), face).count(it => it) == 2 * 32
  kept = KeptCells.nothing().with_all(face, 8)
  expect not rings(kept, face).has(true)

  both = with_whisker(face, 0.0, is_ink: is_ink)
  expect rings(kept, both) == too_fine(with_whisker(ground_for(is_ink), 0.0, is_ink: is_ink), 8)
  expect kept.with_all(both, 8).standings(both, 8).count(it => it == :kept) == 4 * 32
}

test "a detail is kept for finer stripes, but not for wider ones until it's kept again" {
  face = with_whisker(eyes_and_mouth(), -24.0)
  kept = KeptCells.nothing().with_all(face, 8)
  expect too_fine(face, 6).has(true) and not rings(kept, face, spacing: 6).has(true)
  expect rings(kept, face, spacing: 10) == too_fine(face, 10)

  twice = kept.with_all(face, 10).with_all(face, 6)
  expect not rings(twice, face, spacing: each(6, 8, 10)).has(true)
}

test "a kept line is ringed once it's a gap" {
  face = with_whisker(Face.blank(), -24.0)
  expect rings(KeptCells.nothing().with_all(face, 8), face.inverted()).count(it => it) == 2 * 32
}

test "a detail that's rubbed out or made bold is forgotten, and the rest of it isn't" {
  (is_ink, is_rubbed_out) = (each(true, false), each(true, false))
  face = with_whisker(ground_for(is_ink), -24.0, is_ink: is_ink)
  var changed = copy face
  for y in 10..40 {
    for x in 85..110 { changed.set(x, y, is_ink != is_rubbed_out) }
  }

  left = KeptCells.nothing().with_all(face, 8).without_stale(changed, 8)
  expect not rings(left, changed).has(true)
  redrawn = left.after_change(changed, face, 8)
  expect [75, 95].map(x => rings(redrawn, face)[25 * 170 + x]) == [false, true]
}

test "a kept line is still kept under a small dot, but not once it's buried or all bold" {
  is_ink = each(true, false)
  face = with_whisker(ground_for(is_ink), -24.0, is_ink: is_ink)
  kept = KeptCells.nothing().with_all(face, 8)
  for (reach, brush, is_kept) in [(0.0, 2.4, true), (0.0, 6.0, false), (6.0, 2.4, false)] {
    var changed = copy face
    line(edit changed, point(-reach, -24.0), point(reach, -24.0), brush, is_ink: is_ink)
    expect kept.after_change(face, changed, 8).covers(changed, 8, 25 * 170 + 85) == is_kept
  }
}

test "a stroke at finer stripes doesn't forget a line that's bold enough for them" {
  var face = Face.inked_where((x, y) => 70 <= x < 100 and 24 <= y < 27)
  kept = KeptCells.nothing().with_all(face, 8)
  expect too_fine(face, 8).has(true) and not too_fine(face, 6).has(true)
  dab(edit face, point(0.0, 0.0), 4.0)
  expect not rings(kept.without_stale(face, 6), face).has(true)
}
