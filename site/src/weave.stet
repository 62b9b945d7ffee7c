// Hides two faces in one pair of fans, each at full strength.
//
// At the first alignment, each spoke of the front fan lies on a spoke of the back fan, and is bent
// from it to show the first face. At the second it lies on a spoke further to the right, and that
// one is bent from it in turn, to show the second face. So the weave zigzags between the fans from
// left to right. A fan isn't a whole circle, so it never comes back to a spoke that is settled.
import ./secret { Expression, Secret }
import ./stripes { Shades, Spoke, is_bent_from }

// A step is the angle from one spoke to the next. Step 0 is a fan's middle.
pub const steps_per_degree = 4

// A face lies within this many steps of the back fan's middle, and its stripes within this many.
pub const face_reach = 36 * steps_per_degree
pub const stripe_reach = 80 * steps_per_degree

// The shades that one face asks for along each of the back fan's spokes.
pub data Shading { spokes: List<Shades> } where spokes.size == 2 * stripe_reach + 1

pub fn Shading.at(self, step: Int) -> read Shades { @spokes[step + stripe_reach] }

// All of one fan's stripes.
pub data Pattern { first_step: Int, spokes: List<Spoke> }

pub spec fn Pattern.has(self, step: Int) -> Bool { 0 <= step - @first_step < @spokes.size }

pub fn Pattern.at(self, step: Int) -> read Spoke { @spokes[step - @first_step] }

fn steps_turned(secret: Secret, expression: Expression) -> Int {
  secret.alignment(expression).turn * steps_per_degree
}

pub fn steps_between(secret: Secret) -> Int {
  steps_turned(secret, :second) - steps_turned(secret, :first)
}

// Returns the back fan and the front fan. `start` has the back fan's leftmost spokes, which no face
// reaches, so they can be anything.
pub fn weave(
  start: [Spoke],
  first: Shading,
  second: Shading,
  secret: Secret,
) -> (Pattern, Pattern) {
  require start.size == steps_between(secret)

  // At each expression's recorded turn, the spokes that lie on each other show that face.
  claim every step in -face_reach..=face_reach {
    over = result.1.at(step - secret.alignment(:first).turn * steps_per_degree)
    is_bent_from(over, result.0.at(step), first.at(step), :outward)
  }

  claim every step in -face_reach..=face_reach {
    over = result.1.at(step - secret.alignment(:second).turn * steps_per_degree)
    is_bent_from(result.0.at(step), over, second.at(step), :inward)
  }

  var back = List<Spoke>(), front = List<Spoke>()
  for i in 0..=2 * stripe_reach {
    back.push(
      if i < start.size { start[i] } else { front[i - start.size].bent(second.spokes[i], :inward) }
    )
    front.push(back[i].bent(first.spokes[i], :outward))
  }

  (
    Pattern { first_step: -stripe_reach, spokes: back },
    Pattern { first_step: -stripe_reach - steps_turned(secret, :first), spokes: front },
  )
}
