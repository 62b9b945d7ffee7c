// The waves that the weave starts from. Both fans inherit them, so they cancel out at the recorded
// alignments, and on one fan alone they drown the bends that make the faces.
import math { pi, tau }
import random
import ./detail { Spacing }
import ./geometry { microns_per_dot }
import ./secret { Secret }
import ./stripes { Radius, Spoke }
import ./weave { Pattern, Shading, steps_between, steps_per_degree, stripe_reach }

// The stripes run well past the leaf on both sides, and are trimmed to it.
const first_edge = 80
const last_edge = 1160

const wave_count = 30
const shortest_wave = 5.0  // In stripes.
const longest_wave = 20.0
const steepness = 0.07

// How far apart the spokes are, halfway up a face.
const dots_per_step = 2.75

// A ripple has a whole number of crests between the two alignments, so that it repeats smoothly.
type Wave { crests_around: F64, crests_per_dot: F64, phase: F64, height: F64 }

pub fn rippled_start(
  first: Shading,
  second: Shading,
  secret: Secret,
  spacing: Spacing,
  seed: Int,
) -> List<Spoke> {
  steps = steps_between(secret)
  circles = even_spoke(spacing)
  (trial, _) = weave.weave(List.filled(steps, circles), first, second, secret)
  var rng = random.stream(seed, 1)
  waves = List.filled_by(wave_count, _ => random_wave(edit rng, spacing, steps))
  List.filled_by(steps, step => {
    var edges = List<Radius>()
    for i, edge in circles.edges {
      ripple = waves.sum(wave => wave.height_at(F64(step) / F64(steps), edge))
      drift = mean_radius(trial, step, steps, i) - F64(edge)
      edges.push((F64(edge) + ripple - drift).to_int() else panic("a ripple is finite"))
    }

    Spoke(edges)
  })
}

fn even_spoke(spacing: Spacing) -> Spoke {
  var edges = List<Radius>()
  for dots in first_edge..last_edge by spacing / 2 { edges.push(dots * microns_per_dot) }
  Spoke(edges)
}

fn random_wave(edit rng: random.Rng, spacing: Spacing, steps: Int) -> Wave {
  length = F64(spacing) * shortest_wave * (longest_wave / shortest_wave).pow(rng.float())
  heading = rng.float() * pi
  Wave {
    crests_around: (F64(steps) * dots_per_step * heading.cos() / length).round(),
    crests_per_dot: heading.sin() / length,
    phase: rng.float(),
    height: steepness * length / tau * F64(microns_per_dot),
  }
}

fn Wave.height_at(self, around: F64, radius: Radius) -> F64 {
  dots = F64(radius) / F64(microns_per_dot)
  @height * (tau * (@crests_around * around + @crests_per_dot * dots + @phase)).sin()
}

// Bends pile up as the weave goes right, which would leave a clean outline of a face on the left
// and a tangle on the right. This is where an edge lies on average in a trial weave, over the
// spokes that descend from one, so that the real weave can start by leaning the other way.
fn mean_radius(trial: Pattern, first_spoke: Int, steps: Int, edge: Int) -> F64 {
  var total = 0, weights = 0
  for spoke in first_spoke..trial.spokes.size by steps {
    weight = max(60 * steps_per_degree - (spoke - stripe_reach).abs(), 0)
    total += weight * trial.spokes[spoke].edges[edge]
    weights += weight
  }

  F64(total) / F64(weights)
}
