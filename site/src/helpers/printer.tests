// A stand-in for a printer, with which tests read an SVG as ink on a page, in millimeters. It knows
// only as much SVG as the sheet needs, and panics at the rest, so that no change is passed over.
import html
import ../geometry { Point, Pose, point, polar }

// No line's ink reaches further than this from its middle.
pub const half_line = 0.15

pub data Line { from: Point, to: Point }

pub fn Line.middle(self) -> Point { @from.toward(@to, 0.5) }

pub fn Line.distance_to(self, at: Point) -> F64 {
  (along, offset) = (@to.minus(@from), at.minus(@from))
  share = (offset.x * along.x + offset.y * along.y) / (along.x * along.x + along.y * along.y)
  at.distance_to(@from.toward(@to, share.clamp(0.0, 1.0)))
}

pub data Outline { corners: List<Point> }

fn Outline.side(self, i: Int) -> Line {
  Line { from: @corners[i], to: @corners[(i + 1) % @corners.size] }
}

pub fn Outline.has(self, at: Point) -> Bool {
  var windings = 0
  for i in 0..@corners.size { windings += winding(@side(i), at) }
  windings != 0
}

pub fn Outline.distance_to(self, at: Point) -> F64 {
  distances = List.filled_by(@corners.size, i => @side(i).distance_to(at))
  distances.min() else panic("an outline has sides")
}

// The box is roomy enough for any usual font.
pub data Label { at: Point, text: Text, box: Outline }

// The ink between two circles. A disc's inner radius is 0.
pub data Ring { middle: Point, inner: F64, outer: F64 }

pub fn Ring.has(self, at: Point) -> Bool { @inner <= at.distance_to(@middle) <= @outer }

data Fill { shape: Area, clip: Area }

pub type Printout {
  pub size: Point = Point {},
  pub lines: List<Line> = [],
  pub loops: List<Outline> = [],
  pub clips: List<Outline> = [],
  pub labels: List<Label> = [],
  pub rings: List<Ring> = [],
  fills: List<Fill> = [],
}

pub fn Printout.is_filled(self, at: Point) -> Bool {
  @fills.any(fill => fill.clip.has(at) and fill.shape.has(at))
}

// What an element hands down to those inside it.
type Context {
  pose: Pose = Pose { rivet: Point {} },
  scale: F64 = 1.0,
  font_size: F64 = 0.0,
  is_text_centered: Bool = false,
  clip: Outline? = none,
  clip_being_defined: Text? = none,
  text_at: Point? = none,
}

fn Context.on_page(self, at: Point) -> Point { @pose.to_stage(at.times(@scale)) }

fn Context.label(self, at: Point, text: Str) -> Label {
  width = 0.7 * F64(max(text.char_count(), 1))
  (left, right) = if @is_text_centered { (-width / 2.0, width / 2.0) } else { (0.0, width) }
  in_ems = [point(left, -0.9), point(right, -0.9), point(right, 0.25), point(left, 0.25)]
  corners = in_ems.map(corner => @on_page(at.plus(corner.times(@font_size))))
  Label { at: @on_page(at), text, box: Outline { corners } }
}

const known_attributes = "xmlns id class role aria-label width height viewbox font-family "
  + "font-size transform clip-path d stroke stroke-width x y r fill text-anchor"

pub fn printed(svg: Str) -> Printout {
  var page = Printout {}, open: List<Context> = [Context {}], clips = Map<Text, Text>()
  for token in html.tokens(svg) {
    var context = copy open[open.size - 1]
    match token {
      :start(tag) => {
        enter(edit context, tag, clips)
        draw(edit page, edit context, edit clips, tag)
        if not tag.is_self_closing { open.push(context) }
      }
      :end(_) => _ = open.pop()
      :text(text) => if context.text_at is some(at) { page.labels.push(context.label(at, text)) }
      :comment(_) => continue
    }
  }

  page
}

fn enter(edit context: Context, tag: html.Tag, clips: Map<Text, Text>) {
  for (name, _) in tag.attributes {
    if not known_attributes.split(' ').list().has(name) { panic("can't print {name}") }
  }

  for step in (tag.get("transform") else "").split(')') {
    (name, some(arguments)) = step.trim().cut('(') else continue
    match (name, numbers(arguments)) {
      ("translate", [x, y]) => context.pose.rivet = context.on_page(point(x, y))
      ("rotate", [degrees]) => context.pose.tilt += degrees
      ("scale", [factor]) => context.scale *= factor
      else => panic("can't print {step}")
    }
  }

  if tag.get("font-size") is some(size) { context.font_size = number(size) }
  if tag.get("text-anchor") is some(anchor) {
    expect anchor == "middle"
    context.is_text_centered = true
  }

  if tag.get("clip-path") is some(address) {
    [corners] = traced(clips.get(address) else panic("there is no {address}"), context)
      else panic("can't clip to several outlines")
    context.clip = Outline { corners }
  }
}

fn draw(edit page: Printout, edit context: Context, edit clips: Map<Text, Text>, tag: html.Tag) {
  match tag.name {
    "svg" => {
      page.size = point(millimeters(tag, "width"), millimeters(tag, "height"))
      [left, top, width, height] = numbers(needed(tag, "viewbox")) else panic("a bad viewBox")
      context.scale *= page.size.x / width
      context.pose.rivet = context.on_page(point(-left, -top))
      expect page.size.y.is_near(height * context.scale, 0.001)
    }
    "clippath" => context.clip_being_defined = "url(#{needed(tag, "id")})"
    "text" => context.text_at = point_of(needed(tag, "x"), needed(tag, "y"))
    "path" => if context.clip_being_defined is some(address) {
      clips[address] = needed(tag, "d")
    } else {
      draw_path(edit page, context, tag)
    }
    "circle" => page.rings.push(ring_of(context, tag))
    else => expect tag.name == "g"
  }
}

fn ring_of(context: Context, tag: html.Tag) -> Ring {
  (middle, radius) = (context.on_page(Point {}), number(needed(tag, "r")) * context.scale)
  expect context.clip is none
  width = stroke_width(context, tag) else return Ring { middle, inner: 0.0, outer: radius }
  expect tag.get("fill") == "none"
  Ring { middle, inner: radius - width / 2.0, outer: radius + width / 2.0 }
}

// This is none for a shape that is filled instead.
fn stroke_width(context: Context, tag: html.Tag) -> F64? {
  if tag.get("stroke") is none {
    expect tag.get("fill") is none
    return none
  }

  expect tag.get("stroke") == "black" and context.clip is none
  number(needed(tag, "stroke-width")) * context.scale
}

fn draw_path(edit page: Printout, context: Context, tag: html.Tag) {
  outlines = traced(needed(tag, "d"), context)
  width = stroke_width(context, tag) else {
    clip = context.clip else panic("can't print a fill that has no clip")
    page.clips.push(clip)
    page.fills.push(Fill { shape: Area(outlines), clip: Area([clip.corners]) })
    return
  }

  expect 0.1 <= width <= 2.0 * half_line + 1e-9
  for corners in outlines {
    if needed(tag, "d").ends_with("Z") {
      expect tag.get("fill") == "none"
      page.loops.push(Outline { corners })
    } else {
      [from, to] = corners else panic("can't print a bent line")
      page.lines.push(Line { from, to })
    }
  }
}

// The corners of each of a path's outlines, on the page.
fn traced(path: Str, context: Context) -> List<List<Point>> {
  var outlines = List<List<Point>>(), pen = Point {}, start = 0
  for end in 1..=path.size {
    if end < path.size and path[end] is not 'A'..='Z' | 'a'..='z' { continue }
    if path[start] == 'M' { outlines.push([]) }
    for corner in corners_of(path[start], numbers(path[start + 1..end]), pen) {
      outlines[outlines.size - 1].push(context.on_page(corner))
      pen = corner
    }

    start = end
  }

  outlines
}

fn corners_of(command: u8, values: [F64], take pen: Point) -> List<Point> {
  match (command, values) {
    ('M' | 'L', [x, y]) => [point(x, y)]
    ('H', [x]) => [point(x, pen.y)]
    ('V', [y]) => [point(pen.x, y)]
    ('A', [radius, other, _, large, sweep, x, y]) if other == radius and large == 0.0 =>
      short_arc(pen, point(x, y), radius, if sweep == 1.0 { 1.0 } else { -1.0 })
    ('Z', []) => []
    ('l', _) => {
      var corners = List<Point>()
      for i in 0..values.size by 2 {
        pen = pen.plus(point(values[i], values[i + 1]))
        corners.push(pen)
      }

      corners
    }
    else => panic("can't print {Char(command)}")
  }
}

// `way` is 1 for clockwise, and -1 for the other way.
fn short_arc(from: Point, to: Point, radius: F64, way: F64) -> List<Point> {
  half_sweep = way * (from.distance_to(to) / 2.0 / radius).asin().to_degrees()
  first_angle = to.minus(from).angle() - way * 90.0 - half_sweep
  middle = from.minus(polar(radius, first_angle))
  List.filled_by(
    200,
    i => middle.plus(polar(radius, first_angle + half_sweep * F64(i + 1) / 100.0)),
  )
}

// The sides of some outlines, sorted by the narrow columns of the page that they pass through.
type Area { columns: Map<Int, List<Line>> }

fn column_of(x: F64) -> Int { (5.0 * x).floor().to_int_clamped() }

fn Area.new(outlines: [List<Point>]) -> Area {
  var columns = Map<Int, List<Line>>()
  for corners in outlines {
    for i, from in corners {
      to = corners[(i + 1) % corners.size]
      for column in column_of(min(from.x, to.x))..=column_of(max(from.x, to.x)) {
        columns.get_or_insert(column, []).push(Line { from, to })
      }
    }
  }

  Area { columns }
}

// By SVG's usual rule, a point is inside if the outlines wind round it.
fn Area.has(self, at: Point) -> Bool {
  var windings = 0
  for side in @columns.get(column_of(at.x)) else return false { windings += winding(side, at) }
  windings != 0
}

// Says whether a side passes above a point, and which way.
fn winding(side: Line, at: Point) -> Int {
  (a, b) = (side.from, side.to)
  if (a.x < at.x) == (b.x < at.x) or a.y + (b.y - a.y) * (at.x - a.x) / (b.x - a.x) >= at.y {
    return 0
  }

  if a.x < b.x { 1 } else { -1 }
}

fn needed(tag: html.Tag, name: Str) -> Str { tag.get(name) else panic("{tag.name} has no {name}") }

fn millimeters(tag: html.Tag, name: Str) -> F64 {
  number(needed(tag, name).strip_suffix("mm") else panic("{name} isn't in millimeters"))
}

fn point_of(x: Str, y: Str) -> Point { point(number(x), number(y)) }

fn numbers(text: Str) -> List<F64> { text.replace(",", " ").words().list().map(number) }

fn number(text: Str) -> F64 { text.to_float() else panic("{text} isn't a number") }

test "the stand-in moves, turns, scales and clips as SVG does" {
  page = printed(
    `<svg width="50mm" height="40mm" viewBox="0 0 100 80">`
      + `<clipPath id="dome"><path d="M -10 0 A 10 10 0 0 1 10 0 Z"/></clipPath>`
      + `<g transform="translate(40 20) rotate(90)" clip-path="url(#dome)">`
      + `<path transform="scale(2)" d="M0,9 l 0,-18 9,0 0,18"/></g></svg>`
  )

  // That leaves the lower right quarter of a disc of 5 mm around (20, 10).
  expect page.is_filled(point(23.4, 13.4)) and not page.is_filled(point(23.7, 13.7))
  expect not page.is_filled(point(22.0, 9.9)) and not page.is_filled(point(19.9, 12.0))
}
