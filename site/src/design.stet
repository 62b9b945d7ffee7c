// From two faces to a finished pair of fans.
import ./detail { Spacing, usual_spacing }
import ./face { Face }
import ./fan { Fan, Layer }
import ./film { Film }
import ./geometry { Point }
import ./ripple { rippled_start }
import ./secret { Expression, Secret }
import ./shading { shading_of }
import ./weave

// The seed chooses the alignments and the ripples, so a design always makes the same pair.
pub data Design { first: Face, second: Face, spacing: Spacing = usual_spacing, seed: u16 }

pub fn Design.face(self, expression: Expression) -> edit Face {
  if expression == :first { @first } else { @second }
}

pub fn Design.secret(self) -> Secret { Secret.from_seed(@seed) }

// Returns the back fan and the front fan.
pub fn Design.fans(self) -> (Fan, Fan) {
  secret = @secret()
  (first, second) = (shading_of(@first, @spacing), shading_of(@second, @spacing))
  start = rippled_start(first, second, secret, @spacing, @seed)
  (back, front) = weave.weave(start, first, second, secret)
  (Fan { pattern: back, pivot: secret.pivot }, Fan { pattern: front, pivot: Point {} })
}

// All that is needed to show a design. The faces themselves aren't in it.
pub data Films { back: Film = Film.blank(), front: Film = Film.blank() }

pub fn Design.films(self) -> Films {
  (back, front) = @fans()
  Films { back: back.to_film(), front: front.to_film() }
}

pub fn Films.without(self, layer: Layer) -> Films {
  if layer == :back { Films { front: @front } } else { Films { back: @back } }
}
