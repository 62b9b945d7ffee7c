import ./design { Design }
import ./face { Face }
import ./geometry { Point, point }

// Reads one fan's stripes back from its path, in dots from its pivot.
fn read_stripes(path: Str) -> List<List<Point>> {
  var stripes = List<List<Point>>()
  for outline in path.split('M') {
    var corners = List<Point>()
    for word in outline.split(' ') {
      (x, some(y)) = word.cut(',') else continue
      step =
        point(x.to_float() else panic("x is a number"), y.to_float() else panic("y is a number"))
      corners.push((corners.last() else Point {}).plus(step.times(0.1)))
    }

    stripes.push(corners)
  }

  stripes
}

fn is_inked(stripes: [List<Point>], at: Point) -> Bool {
  var crossings = 0
  for corners in stripes {
    for i, a in corners {
      b = corners[(i + 1) % corners.size]
      if (a.x < at.x) != (b.x < at.x) and a.toward(b, (at.x - a.x) / (b.x - a.x)).y < at.y {
        crossings += 1
      }
    }
  }

  crossings % 2 == 1
}

test "the printed fans show each face at its recorded turn" {
  set_time_limit(120s)
  (first, second) = (Face.inked_where((x, _) => x < 85), Face.inked_where((x, _) => x >= 85))
  outlines = outlines_of(Design { first, second, seed: 11 })
  (back, front) = (read_stripes(outlines.back), read_stripes(outlines.front))
  for (turn, dark_x) in [(-17.0, -150.0), (14.0, 150.0)] {
    for x in [-150.0, 150.0] {
      samples = List.filled_by(100, i => point(x, -550.0 - 1.3 * F64(i)))
      dark = samples.count(at => is_inked(back, at) or is_inked(front, at.turned(-turn)))
      expect if x == dark_x { dark >= 97 } else { 40 <= dark <= 60 }
    }
  }
}
