// From two faces to a finished pair of fans.
import ./detail { Spacing, usual_spacing }
import ./face { Face }
import ./fan { Fan, Layer }
import ./film { Film }
import ./geometry { Point }
import ./ripple { rippled_start }
import ./secret { Expression, Secret }
import ./shading { shading_of }
import ./stripes {
  Spoke, dark_parts_are_dark, full_shade, is_bent_from, is_solid, light_parts_are_light,
}
import ./weave { face_reach, steps_per_degree }

// The seed chooses the alignments and the ripples, so a design always makes the same pair.
pub data Design { first: Face, second: Face, spacing: Spacing = usual_spacing, seed: u16 }

pub fn Design.face(self, expression: Expression) -> edit Face {
  if expression == :first { @first } else { @second }
}

pub fn Design.with_face(self, expression: Expression, face: Face) -> Design {
  if expression == :first {
    Design { ..self, first: face }
  } else {
    Design { ..self, second: face }
  }
}

pub fn Design.secret(self) -> Secret { Secret.from_seed(@seed) }

// Returns the back fan and the front fan.
pub fn Design.fans(self) -> (Fan, Fan) {
  // The back fan's stripes circle the recorded pivot, and the front fan's circle its rivet.
  claim every expression: Expression {
    identical(result.0.pivot, @secret().alignment(expression).pivot)
  }

  claim identical(result.1.pivot, Point { x: 0.0, y: 0.0 })

  // Neither fan runs out of spokes under a face.
  claim every expression: Expression {
    every step in -face_reach..=face_reach {
      result.0.pattern.has(step)
        and result.1.pattern.has(step - @secret().alignment(expression).turn * steps_per_degree)
    }
  }

  // At each recorded turn, the spokes that lie on each other show this design's own face for it.
  claim every step in -face_reach..=face_reach {
    over = result.1.pattern.at(step - @secret().alignment(:first).turn * steps_per_degree)
    is_bent_from(over, result.0.pattern.at(step), shading_of(@first, @spacing).at(step), :outward)
  }

  claim every step in -face_reach..=face_reach {
    over = result.1.pattern.at(step - @secret().alignment(:second).turn * steps_per_degree)
    is_bent_from(result.0.pattern.at(step), over, shading_of(@second, @spacing).at(step), :inward)
  }

  secret = @secret()
  (first, second) = (shading_of(@first, @spacing), shading_of(@second, @spacing))
  start = rippled_start(first, second, secret, @spacing, @seed)
  (back, front) = weave.weave(start, first, second, secret)
  (Fan { pattern: back, pivot: secret.pivot }, Fan { pattern: front, pivot: Point {} })
}

// From the player's side: with a design's fans at an expression's recorded turn, no light gets
// through where that face is solidly dark, and the fans' stripes coincide where it's solidly light.
pub proof fn each_face_shows(
  design: Design,
  expression: Expression,
  step: Int,
  under: Spoke,
  over: Spoke,
  band: Int,
  radius: Int,
) {
  spec turn = design.secret().alignment(expression).turn * steps_per_degree

  require -face_reach <= step <= face_reach
  require under == design.fans().0.pattern.at(step)
  require over == design.fans().1.pattern.at(step - turn)

  spec guide = if expression == :first { under } else { over }
  spec shades = shading_of(design.face(expression), design.spacing).at(step)

  require guide.is_in_band(band, radius)

  claim if is_solid(guide, band, shades, full_shade) {
    under.is_dark(radius) or over.is_dark(radius)
  }

  claim if is_solid(guide, band, shades, 0) {
    under.is_dark(radius) == (band % 2 == 0) and over.is_dark(radius) == (band % 2 == 0)
  }

  bent = if expression == :first { over } else { under }
  direction: stripes.Direction = if expression == :first { :outward } else { :inward }
  if is_solid(guide, band, shades, full_shade) {
    dark_parts_are_dark(bent, guide, shades, direction, band, radius)
  }

  if is_solid(guide, band, shades, 0) {
    light_parts_are_light(bent, guide, shades, direction, band, radius)
  }
}

// All that is needed to show a design. The faces themselves aren't in it.
pub data Films { back: Film = Film.blank(), front: Film = Film.blank() }

pub fn Design.films(self) -> Films {
  (back, front) = @fans()
  Films { back: back.to_film(), front: front.to_film() }
}

pub fn Films.without(self, layer: Layer) -> Films {
  if layer == :back { Films { front: @front } } else { Films { back: @back } }
}
