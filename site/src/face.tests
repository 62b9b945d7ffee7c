import ./geometry { point }

fn ink_count(face: Face) -> Int { face.cells.count(is_ink => is_ink) }

test "a dab is round" {
  var face = Face.blank()
  face.stroke(point(50.0, 60.0), point(50.0, 60.0), 4.0, true)
  expect ink_count(face) == 12
  expect face.is_ink(48, 59) and not face.is_ink(48, 58)
}

test "a stroke has no gaps, and the eraser takes it away" {
  var face = Face.blank()
  face.stroke(point(40.0, 60.0), point(140.0, 60.0), 4.0, true)
  expect ink_count(face) == 4 * 100 + 12
  face.stroke(point(140.0, 60.0), point(40.0, 60.0), 4.0, false)
  expect face.is_blank()
}

test "ink stays on the round pad" {
  var face = Face.blank()
  face.stroke(point(-500.0, -500.0), point(900.0, 900.0), 10.0, true)
  expect face.is_ink(30, 30) and not face.is_ink(20, 20)
  expect not face.inverted().is_ink(0, 169) and face.inverted().inverted() == face
}
