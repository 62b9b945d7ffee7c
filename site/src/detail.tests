import ./face { Face }

fn count_too_fine(face: Face, spacing: Spacing) -> Int {
  too_fine(face, spacing).count(is_fine => is_fine)
}

test "an empty pad and a full one are fine at any spacing" {
  spacing = each(6, 8, 10, 12, 14, 16)
  expect count_too_fine(Face.blank(), spacing) == 0
  expect count_too_fine(Face.blank().inverted(), spacing) == 0
}

test "a line or a gap has to be two stripes wide" {
  (spacing, enough) = each((6, 3), (8, 4), (12, 6), (16, 8))
  is_ink = each(true, false)
  wide = Face.inked_where((_, y) => (80 <= y < 80 + enough) == is_ink)
  thin = Face.inked_where((_, y) => (80 <= y < 79 + enough) == is_ink)
  expect not too_fine(wide, spacing)[80 * 170 + 50]
  expect too_fine(thin, spacing)[80 * 170 + 50]
}

test "one speck is reported, and nothing around it" {
  face = Face.inked_where((x, y) => x == 30 and y == 90)
  expect count_too_fine(face, 6) == 1 and too_fine(face, 6)[90 * 170 + 30]
}

test "a whisker on a bold shape is reported for its whole length" {
  face = Face.inked_where((x, y) => (40 <= x < 60 and 70 <= y < 90) or (60 <= x < 75 and y == 80))
  expect count_too_fine(face, 6) == 15
}
