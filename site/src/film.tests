import random
import ./geometry { Point, Pose, point }

fn film_of(rows: [Str]) -> Film {
  ink = rows.join("").bytes.map(dot => if dot == '#' { u8(1) } else { u8(0) })
  Film { width: rows[0].size, height: rows.size, rivet: Point {}, ink }
}

// Paints over a picture that is half opaque, so that a pixel that was skipped shows as "?".
fn picture(back: Film, front: Film, front_pose: Pose) -> List<Text> {
  back_at = back.placed(Pose { rivet: Point {} })
  var pixels = List.filled(4 * 4 * 3, u8(128))
  Stack { back, back_at, front, front_at: front.placed(front_pose) }.paint(edit pixels, 4, 3)
  List.filled_by(3, y => List.filled_by(4, x => symbol(pixels[16 * y + 4 * x + 3])).join(""))
}

table symbol(opacity: u8) -> Str {
  255  => "#"
  0    => "."
  else => "?"
}

test "ink on either film or on both is dark, and only clear on clear is light" {
  expect picture(film_of(["##.."]), film_of(["#.#."]), Pose { rivet: Point {} })
    == ["###.", "....", "...."]
}

test "a film slides, and is clear beyond its edges" {
  expect picture(film_of(["#"]), film_of(["###", "#.."]), Pose { rivet: point(2.0, 1.0) })
    == ["#...", "..##", "..#."]
}

test "a film turns clockwise about its rivet" {
  front = Film { ..film_of(["###", "#.."]), rivet: point(0.0, 2.0) }
  expect picture(Film.blank(), front, Pose { rivet: point(1.0, 0.0), tilt: 90.0 })
    == [".##.", "..#.", "..#."]
}

// The overlay's claim takes `darkens` as given, and this is what checks it.
test "each pixel gets the dot of the film that lies there, at any pose" (seed: u64) {
  var rng = random.new(seed)
  ink = List.filled_by(60 * 40, _ => u8(rng.below(2)))
  film = Film { width: 60, height: 40, rivet: point(25.0, 900.0), ink }
  (tilt, under) = (200.0 * rng.float() - 100.0, point(1900.0, 1100.0).times(rng.float()))
  (sine, cosine) = (tilt.to_radians().sin(), tilt.to_radians().cos())
  rivet = under.plus(point(50.0 - 880.0 * sine, 50.0 + 880.0 * cosine))
  placement = film.placed(Pose { rivet, tilt })
  for y in -2..42 {
    for x in -2..62 {
      // This goes the other way, from a dot's middle to the pixel that it falls in.
      (across, down) = (F64(x) + 0.5 - 25.0, F64(y) + 0.5 - 900.0)
      at = rivet.plus(point(across * cosine - down * sine, across * sine + down * cosine))
      (column, row) = (at.x.to_int_clamped(), at.y.to_int_clamped())
      if at.distance_to(point(F64(column) + 0.5, F64(row) + 0.5)) > 0.35 { continue }
      is_ink = 0 <= x < 60 and 0 <= y < 40 and ink[60 * y + x] == 1
      expect film.darkens(placement, column, row) == is_ink
    }
  }
}
