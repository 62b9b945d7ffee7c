// Draws a face from paths like SVG's, with the commands M, L and Q. They count in cells from the
// middle of the pad.
import ./face { Face, cells_across, mirrored }
import ./geometry { Point, point }

const pieces_per_curve = 12

// `ink` and `cut` fill an outline with dark and with light. `slit` is a light line of some width.
pub type Tool = ink | cut | slit(width: F64)

// A path describes the right half of the face, and is mirrored for the left.
pub type Half = both | left | right

pub data Mark { tool: Tool, path: Text, half: Half }

pub fn ink(path: Str, half: Half = :both) -> Mark { Mark { tool: :ink, path, half } }

pub fn cut(path: Str, half: Half = :both) -> Mark { Mark { tool: :cut, path, half } }

pub fn slit(path: Str, half: Half = :both, width: F64 = 6.0) -> Mark {
  Mark { tool: :slit(width), path, half }
}

pub fn sketched(marks: [Mark]) -> Face {
  var face = Face.blank()
  for mark in marks {
    points = trace_path(mark.path)
    if mark.half != :left { apply(edit face, mark.tool, points) }
    if mark.half != :right { apply(edit face, mark.tool, points.map(mirrored)) }
  }

  face
}

fn apply(edit face: Face, tool: Tool, points: [Point]) {
  match tool {
    :ink => fill(edit face, points, true)
    :cut => fill(edit face, points, false)
    :slit(width) => for i in 1..points.size { face.stroke(points[i - 1], points[i], width, false) }
  }
}

fn trace_path(path: Str) -> List<Point> {
  var points = List<Point>()
  words = path.split(' ').list()
  for i, word in words {
    if word == "M" or word == "L" { points.push(read_point(words[i + 1])) }
    if word == "Q" {
      add_curve(edit points, read_point(words[i + 1]), read_point(words[i + 2]))
    }
  }

  points
}

fn read_point(text: Str) -> Point {
  numbers = text.split(',').list().map(it => it.to_float() else panic("a path has a bad number"))
  point(numbers[0] + F64(cells_across / 2), numbers[1] + F64(cells_across / 2))
}

fn add_curve(edit points: List<Point>, control: Point, end: Point) {
  start = points.last() else panic("a path begins with M")
  for piece in 1..=pieces_per_curve {
    share = F64(piece) / F64(pieces_per_curve)
    points.push(start.toward(control, share).toward(control.toward(end, share), share))
  }
}

fn fill(edit face: Face, outline: [Point], is_ink: Bool) {
  for y in 0..cells_across {
    edges = crossings(outline, F64(y) + 0.5)
    for x in 0..cells_across {
      if edges.count(edge => edge < F64(x) + 0.5) % 2 == 1 { face.set(x, y, is_ink) }
    }
  }
}

// Where a level line crosses a closed outline.
fn crossings(outline: [Point], y: F64) -> List<F64> {
  var found = List<F64>()
  for i, from in outline {
    to = outline[(i + 1) % outline.size]
    if (from.y < y) != (to.y < y) {
      found.push(from.toward(to, (y - from.y) / (to.y - from.y)).x)
    }
  }

  found
}

test "a mark is mirrored unless it names its half" {
  square = "M 10,0 L 20,0 L 20,10 L 10,10"
  expect sketched([ink(square)]).cells.count(it => it) == 200
  face = sketched([ink(square), cut(square, half: :left)])
  expect face.is_ink(95, 85) and face.is_ink(104, 94) and not face.is_ink(70, 90)
}

test "a curve leans halfway to its control point" {
  face = sketched([ink("M 0,0 Q 20,40 40,0")])
  expect face.is_ink(105, 104) and not face.is_ink(105, 105)
}
