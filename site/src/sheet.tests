// The sheet, from the maker's side. Lengths are in millimeters.
import ./helpers/kit { Kit, Piece }
import ./geometry { Point, point, polar }
import ./helpers/tones { checkered }
import ./masks { sample_design }
import ./outlines { outlines_of }
import ./helpers/printer { half_line }
import ./print_size { PrintSize }

fn kit_of(size: PrintSize, outlines: Outlines, secret: Secret, names: (Text, Text)? = none) -> Kit {
  svgs = size.plates().map(plate => Sheet.html(plate, outlines, secret, "D0D0D0", names).xml())
  Kit(svgs, if size == :small { 1.0 } else { 1.5 })
}

// Nothing else on a sheet depends on the stripes, and it's much quicker to read without them.
fn kit_without_stripes(size: PrintSize, secret: Secret) -> Kit {
  kit_of(size, Outlines { back: "", front: "" }, secret, names: ("Mischief", "Tragedy"))
}

// These seeds put the pivot furthest out, and the angles furthest apart or closest together. The
// last pair has the usual spacing and The Player's angles.
test "pinned by its targets and turned to its marks, each size shows each face" {
  set_time_limit(120s)
  (spacing, seed) = each((6, 22_209), (10, 1276), (16, 36_579), (8, 11))
  design = checkered(spacing, u16(seed))
  kit_of(each(PrintSize.small, PrintSize.large), outlines_of(design), design.secret())
    .expect_faces(design)
}

test "each leaf is 100 mm in radius when it's small, and 150 when it's large" {
  (size, radius, across) = each((PrintSize.small, 100.0, 163.8), (PrintSize.large, 150.0, 245.7))
  kit = kit_without_stripes(size, sample_design().secret())
  for piece in [kit.back, kit.front] {
    (left, right) = piece.leaf_corners()
    expect left.distance_to(right).is_near(across, 0.05)

    // The radius of the circle through the leaf's corners and the top of its edge.
    top = piece.leaf.corners[100]
    rise = top.distance_to(left.toward(right, 0.5))
    expect (top.distance_to(left).pow(2.0) / (2.0 * rise)).is_near(radius, 0.001)
  }
}

test "each sheet fits A4 and Letter, and has a 50 mm rule across and another down" {
  kit = kit_without_stripes(each(PrintSize.small, PrintSize.large), sample_design().secret())
  for page in [kit.back.page, kit.front.page] {
    expect page.size.x <= 210.0 - 20.0 and page.size.y <= 279.4 - 20.0
    spans = page.lines.map(line => line.to.minus(line.from))
    for rule in [point(50.0, 0.0), point(0.0, -50.0)] {
      expect spans.count(span => span.distance_to(rule) < 0.001) == 1
    }

    expect page.labels.count(label => label.text == "50 mm") == 2
  }
}

// How many percent of the ringed part let light through. `inset` leaves out that much of its edges.
fn percent_light(kit: Kit, turn: F64, slip: Point, inset: F64 = 0.0) -> F64 {
  rings = (kit.back.rings + kit.front.rings).filter(ring => ring.inner > 0.0)
  inner = (rings.map(ring => ring.inner).min() else panic("there are rings")) + inset
  outer = (rings.map(ring => ring.outer).max() else panic("there are rings")) - inset

  // A sunflower's seeds cover the part evenly, and no two are at the same radius.
  seeds = List.filled_by(10_000, i => {
    share = (F64(i) + 0.5) / 10_000.0
    polar((inner * inner + share * (outer * outer - inner * inner)).sqrt(), 137.507_764 * F64(i))
  })

  light = seeds.count(at => {
    (on_back, on_front) = kit.on_pages(at, turn, slip: slip)
    not kit.back.rings.any(ring => ring.has(on_back))
      and not kit.front.rings.any(ring => ring.has(on_front))
  })

  F64(light) / 100.0
}

test "the target is dark when the pins are true, and lets light through when they aren't" {
  set_time_limit(120s)
  kit = kit_without_stripes(each(PrintSize.small, PrintSize.large), sample_design().secret())
  expect [kit.back, kit.front].all(piece => piece.rings.any(ring => ring.outer >= 6.0))
  for turn in [-15.0, 0.0, 19.0] {
    expect percent_light(kit, turn, Point {}) == 0.0
    for slip in [point(0.0, -0.1), point(-0.1, 0.0), polar(0.8, 45.0)] {
      expect percent_light(kit, turn, slip) >= 5.0

      // Light that only gets in round the edge of the rings mustn't be needed.
      expect percent_light(kit, turn, slip, inset: 1.0) >= 5.0
    }
  }

  // These go past whole numbers of rings, and then on until the targets have parted.
  for step in 5..=100 {
    expect percent_light(kit, 0.0, polar(0.02 * F64(step), 47.0 * F64(step))) >= 5.0
  }

  for millimeters in 3..=20 {
    expect percent_light(kit, 0.0, polar(F64(millimeters), 90.0)) >= 5.0
  }
}

fn expect_clear_of_cut(piece: Piece) {
  marks = piece.rim_marks.flat_map(mark => [mark.from, mark.to])
  for at in piece.leaf.corners + marks + piece.labels.flat_map(label => label.box.corners) {
    expect piece.cut.has(at) and piece.cut.distance_to(at) >= 1.0 + 2.0 * half_line
  }

  expect piece.rings.all(ring => piece.cut.distance_to(piece.pin) >= ring.outer + 1.0 + half_line)
}

fn expect_labels_legible(piece: Piece) {
  for label in piece.labels {
    expect label.box.corners.all(at => not piece.leaf.has(at))
    expect piece.rings.all(ring => label.box.distance_to(piece.pin) > ring.outer + 2.0)
  }
}

// All the ink is on the sheet, and whatever isn't part of a fan stays off it.
fn expect_room_on_page(piece: Piece) {
  page = piece.page
  outlines = page.loops + page.labels.filter(it => not piece.labels.has(it)).map(it => it.box)
  lines = page.lines.filter(line => not piece.rim_marks.has(line))
  for at in outlines.flat_map(it => it.corners) + lines.flat_map(line => [line.from, line.to]) {
    expect half_line < at.x < page.size.x - half_line and half_line < at.y < page.size.y - half_line
    expect piece.cut.corners.has(at) or (not piece.cut.has(at) and piece.cut.distance_to(at) >= 2.0)
  }
}

fn expect_sound_kit(size: PrintSize, secret: Secret) {
  kit = kit_without_stripes(size, secret)
  for piece in [kit.back, kit.front] {
    expect piece.says("D0D0D0")
    expect_labels_legible(piece)
    expect_clear_of_cut(piece)
    expect_room_on_page(piece)
  }

  for (label, recorded) in [("1", F64(secret.first_turn)), ("2", F64(secret.second_turn))] {
    turn = kit.turn_to_mark(label)
    expect turn.is_near(recorded, 0.001)

    // Only stripes lie in the face's circle, and they fill it.
    (on_back, on_front) = kit.on_pages(point(0.0, -63.0 * kit.scale), turn)
    for (piece, middle) in [(kit.back, on_back), (kit.front, on_front)] {
      expect piece.room_around(middle) > 34.0 * kit.scale
      expect piece.leaf.has(middle) and piece.leaf.distance_to(middle) >= 34.0 * kit.scale
    }

    // The tab sticks out past the back fan, far enough for a finger and thumb.
    outline = kit.front.cut.corners.map(at => kit.front.pose().to_fan(at).turned(turn))
    expect outline.any(at => {
      over = kit.back.pose().to_stage(at)
      at.length() > 120.0 * kit.scale
        and not kit.back.cut.has(over)
        and kit.back.cut.distance_to(over) > 12.0
    })
  }
}

test "at the furthest pins and angles, each fan cuts out whole and only stripes cover its face" {
  set_time_limit(120s)
  pivot = point(each(-65.0, -30.0, 30.0, 65.0), each(0.0, 45.0))
  (first_turn, second_turn) = each((-22, 22), (-14, 14))
  expect_sound_kit(each(PrintSize.small, PrintSize.large), Secret {
    pivot,
    first_turn,
    second_turn,
  })
}

test "for any seed, each fan cuts out whole and only stripes cover its face" (
  size: PrintSize,
  seed: u16,
) {
  set_time_limit(120s)
  expect_sound_kit(size, Secret.from_seed(seed))
}
