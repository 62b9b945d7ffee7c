import ./geometry { Point, Pose, point }

fn film_of(rows: [Str]) -> Film {
  ink = rows.join("").bytes.map(dot => if dot == '#' { u8(1) } else { u8(0) })
  Film { width: rows[0].size, height: rows.size, rivet: Point {}, ink }
}

// Paints over a picture that is half opaque, so that a pixel that was skipped shows as "?".
fn picture(back: Film, front: Film, front_pose: Pose) -> List<Text> {
  back_at = back.placed(Pose { rivet: Point {} })
  var pixels = List.filled(4 * 4 * 3, u8(128))
  Stack { back, back_at, front, front_at: front.placed(front_pose) }.paint(edit pixels, 4, 3)
  List.filled_by(3, y => List.filled_by(4, x => symbol(pixels[16 * y + 4 * x + 3])).join(""))
}

table symbol(opacity: u8) -> Str {
  255  => "#"
  0    => "."
  else => "?"
}

test "ink on either film or on both is dark, and only clear on clear is light" {
  expect picture(film_of(["##.."]), film_of(["#.#."]), Pose { rivet: Point {} })
    == ["###.", "....", "...."]
}

test "a film slides, and is clear beyond its edges" {
  expect picture(film_of(["#"]), film_of(["###", "#.."]), Pose { rivet: point(2.0, 1.0) })
    == ["#...", "..##", "..#."]
}

test "a film turns clockwise about its rivet" {
  front = Film { ..film_of(["###", "#.."]), rivet: point(0.0, 2.0) }
  expect picture(Film.blank(), front, Pose { rivet: point(1.0, 0.0), tilt: 90.0 })
    == [".##.", "..#.", "..#."]
}
