// What passes the warning really shows in the fans.
import random
import ./helpers/faces { ground_for }
import ./design { Design }
import ./detail { Gauge, Spacing }
import ./face { Face }
import ./geometry { Point, Pose, point, polar }
import ./helpers/tones { Laid, from_pivot }
import ./secret { Expression }

// Lengths are in cells, and a line runs along its pose's y axis.
const half_length = 40.0

// Widens a line a little at a time, until nothing but its ends is too fine.
fn finest_line(pose: Pose, spacing: Spacing, is_ink: Bool) -> Face {
  gauge = Gauge(spacing)
  (from, to) =
    (pose.to_stage(point(0.0, -half_length - 8.0)), pose.to_stage(point(0.0, half_length + 8.0)))
  middle = List.filled_by(160, i => pose.to_stage(point(0.0, F64(i) / 2.0 - half_length)))
  var face = ground_for(is_ink), width = 1.5
  while width < F64(gauge.width + 2) {
    face.stroke(from, to, width, is_ink)
    if not middle.any(at => gauge.is_too_fine(face, at.x.to_int_clamped(), at.y.to_int_clamped())) {
      return face
    }

    width += 0.1
  }

  panic("a bold line is too fine")
}

// How many percent are dark in a band one stripe wide, this many stripes to one side of the line.
fn tone_beside(laid: Laid, pose: Pose, spacing: Spacing, stripes: F64) -> Int {
  var rng = random.new(1), dark = 0
  for _ in 0..8000 {
    aside = (stripes + rng.float() - 0.5) * F64(spacing) / 4.0
    at = pose.to_stage(point(aside, (2.0 * rng.float() - 1.0) * half_length))
    if laid.is_dark(from_pivot(at)) { dark += 1 }
  }

  100 * dark / 8000
}

// The tones of a line and of the ground on each side. One that runs along the stripes can only show
// in whole stripes, so it may land half a stripe off.
fn tones_across(laid: Laid, pose: Pose, spacing: Spacing, is_ink: Bool) -> List<Int> {
  near = [-0.5, 0.0, 0.5].map(stripes => tone_beside(laid, pose, spacing, stripes)).sorted()
  [
    tone_beside(laid, pose, spacing, -3.0),
    if is_ink { near[2] } else { near[0] },
    tone_beside(laid, pose, spacing, 3.0),
  ]
}

// Plain stripes are 50 percent dark, and solid ink is about 98.
table tone(percent: Int) -> Str {
  38..=62  => "light"
  87..=100 => "dark"
  else     => "muddled"
}

test "the finest line or gap that passes shows, at each spacing and slant and in each face" {
  set_time_limit(120s)
  (spacing, slant) = (each(6, 8, 10, 12, 14, 16), each(0, 20, 45, 90, 110))
  is_ink = each(true, false)
  var rng = random.new(1000 * spacing + slant)
  poses = List.filled_by(2, _ => {
    rivet = point(85.0, 85.0).plus(polar(20.0 * rng.float(), 360.0 * rng.float()))
    Pose { rivet, tilt: F64(slant) }
  })

  faces = poses.map(pose => finest_line(pose, spacing, is_ink))
  design = Design { first: faces[0], second: faces[1], spacing, seed: u16(rng.below(65_536)) }
  films = design.films()
  for i, expression in Expression.all {
    laid = Laid(films, design.secret().alignment(expression))
    expect tones_across(laid, poses[i], spacing, is_ink).map(tone).join(" ")
      == if is_ink { "light dark light" } else { "dark light dark" }
  }
}
