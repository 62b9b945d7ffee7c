import codec
import sha256
import ./detail { Spacing }
import ./face { Face }
import ./geometry { Point, point, polar }
import ./helpers/tones { Laid, checkered, from_pivot, tones_of }
import ./secret { Alignment, Expression }

// Neither face is symmetrical, so a flip or a swap would show.
fn halves(spacing: Spacing, seed: u16) -> Design {
  first = Face.inked_where((x, _) => x < 85)
  second = Face.inked_where((_, y) => y < 85)
  Design { first, second, spacing, seed }
}

// How much is dark in a square that is centered on a cell of the pad, and is `width` dots wide.
fn percent_dark(films: Films, alignment: Alignment, cell: (Int, Int), width: Int = 100) -> Int {
  (laid, middle) = (Laid(films, alignment), from_pivot(point(F64(cell.0), F64(cell.1))))
  var dark = 0
  for down in -width / 2..width / 2 {
    for across in -width / 2..width / 2 {
      if laid.is_dark(middle.plus(point(F64(across), F64(down)))) { dark += 1 }
    }
  }

  100 * dark / (width * width)
}

// The pad's top left, top right, bottom left and bottom right.
fn quarters(films: Films, alignment: Alignment) -> List<Str> {
  [(50, 50), (120, 50), (50, 120), (120, 120)].map(
    cell => tone(percent_dark(films, alignment, cell))
  )
}

// A dark part falls short of 100 because a turned film is sampled at whole dots.
table tone(percent: Int) -> Str {
  45..=56  => "light"
  94..=100 => "dark"
  else     => "muddled"
}

test "each face shows at its own alignment, and neither shows in one fan or in between" {
  set_time_limit(120s)
  (spacing, seed) = each((6, 1), (8, 2), (12, 3), (16, 4))
  design = halves(spacing, u16(seed))
  films = design.films()
  (first, second) = (design.secret().alignment(:first), design.secret().alignment(:second))
  expect quarters(films, first) == ["dark", "light", "dark", "light"]
  expect quarters(films, second) == ["dark", "dark", "light", "light"]
  for alone in [Films { back: films.back }, Films { front: films.front }] {
    expect (quarters(alone, first) + quarters(alone, second)).all(it => it == "light")
  }

  expect quarters(films, Alignment { ..first, turn: 0 }).all(it => it == "muddled")
  expect quarters(films, Alignment { ..first, pivot: Point {} }).all(it => it == "muddled")
}

test "the finest line that draws no warning shows, and one a quarter as wide is lost" {
  set_time_limit(120s)
  first = Face.inked_where((x, _) => 58 <= x < 62 or x == 110)
  design = Design { first, second: Face.blank(), seed: 5 }
  films = design.films()
  alignment = design.secret().alignment(:first)
  rows = List.filled_by(40, i => 45 + 2 * i)
  expect rows.sum(y => percent_dark(films, alignment, (60, y), width: 8)) / 40 >= 90
  expect rows.sum(y => percent_dark(films, alignment, (110, y), width: 8)) / 40 <= 68
}

// These seeds put the pivot furthest out, and the angles furthest apart or closest together.
test "the films show each face right out to the pad's rim" {
  set_time_limit(120s)
  design = checkered(each(6, 10, 16), u16(each(22_209, 1276, 36_579)))
  films = design.films()

  // A turned film is sampled at whole dots, which puts about a quarter of a dot wrong per stripe.
  specks = 28.0 / F64(design.spacing)
  for expression in Expression.all {
    laid = Laid(films, design.secret().alignment(expression))
    tones = tones_of(design.face(expression), design.spacing, at => laid.is_dark(at))
    expect tones.ink >= 100.0 - specks
    expect 48.0 <= tones.paper <= 52.0 + specks
  }
}

// One face all dark and the other all light drives the stripes as far as they can go.
test "the stripes fill each leaf, out to its corners and no further" {
  set_time_limit(120s)
  (first, seed) = (each(Face.blank(), Face.blank().inverted()), each(22_209, 36_579))
  films = Design { first, second: first.inverted(), spacing: each(6, 16), seed: u16(seed) }.films()
  for film in [films.back, films.front] {
    for angle in [-54.5, 0.0, 54.5] {
      expect ink_on_ray(film, angle, 221) >= 5 and ink_on_ray(film, angle, 969) >= 5
      expect ink_on_ray(film, angle, 189) == 0 and ink_on_ray(film, angle, 1001) == 0
    }

    expect [-55.5, 55.5].all(angle => ink_on_ray(film, angle, 600) == 0)
  }
}

// Counts the dark dots in the 30 that begin this far from the rivet.
fn ink_on_ray(film: Film, angle: F64, from: Int) -> Int {
  dots = List.filled_by(30, i => film.rivet.plus(polar(F64(from + i), angle)))
  dots.count(at => film.is_dark(at.x.floor().to_int_clamped(), at.y.floor().to_int_clamped()))
}

// The claims would hold for stripes of any width, and the warning takes the spacing on trust.
test "the stripes are as far apart as the maker chose" {
  set_time_limit(120s)
  spacing = each(6, 8, 10, 12, 14, 16)
  (back, front) = checkered(spacing, 7).fans()
  for pattern in [back.pattern, front.pattern] {
    rays = pattern.spokes.map(spoke => spoke.edges.count(microns => 29_000 <= microns < 97_000))
    edges_on_pad = F64(rays.sum()) / F64(rays.size)
    expect (2.0 * 680.0 / edges_on_pad).is_near(F64(spacing), 0.2)
  }
}

// A link or a saved drawing holds only a design, and a fan that was printed from it earlier has to
// suit one that is printed today.
test "a design always makes the very same pair" {
  set_time_limit(120s)
  design = checkered(8, 55)
  (films, secret) = (design.films(), design.secret())
  expect secret == Secret { pivot: point(-44.0, 41.0), first_turn: -15, second_turn: 19 }
  expect [films.back, films.front].map(film => codec.hex(sha256.sha256(film.ink)[..4])).join(" ")
    == "d8e304ce 5a81fb1a"
}
