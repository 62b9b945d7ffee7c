// How one fan's stripes are bent around the other's.
//
// The stripes run round the pivot, so a spoke from the pivot crosses them all. Along one spoke, a
// fan is just the list of radii at which ink starts and stops. Where a face is light, the second
// fan copies those edges, and the gaps stay open. Where it's dark, each edge moves to its
// neighbor's place, so that the stripes interleave and no light gets through.
import ./geometry { microns_per_dot }

pub const full_shade = 64

// The shades in between let a stripe bend across to its new place, where a jump would show.
pub type Shade = u8 where it <= full_shade

// In microns from the pivot.
pub type Radius = Int where 0 <= it <= 200_000

// The shade that a face asks for along one spoke, at each dot from the pivot.
pub data Shades { levels: List<Shade> = [] }

pub fn Shades.at(self, radius: Radius) -> Shade { @levels.get(radius / microns_per_dot) else 0 }

// Band i runs from edge i to edge i + 1. The even bands are ink, and the odd ones are clear.
pub type Spoke { pub readonly edges: List<Radius> }
  // Stripes never cross, however they're bent.
  claim every i in 1..@edges.size { @edges[i - 1] <= @edges[i] }

pub fn Spoke.new(edges: [Radius]) -> Spoke { Spoke { edges: edges.sorted() } }

pub type Direction = outward | inward

pub fn Spoke.bent(self, shades: Shades, direction: Direction) -> Spoke {
  claim is_bent_from(result, self, shades, direction)

  var edges = List<Radius>()
  for i, edge in @edges {
    neighbor = match direction {
      :outward => @edges[min(i + 1, @edges.size - 1)]
      :inward => @edges[max(i - 1, 0)]
    }

    edges.push(edge + (neighbor - edge) * shades.at(edge) / full_shade)
  }

  Spoke { edges }
}

pub spec fn is_bent_from(bent: Spoke, guide: Spoke, shades: Shades, direction: Direction) -> Bool {
  step = if direction == :outward { 1 } else { -1 }
  bent.edges.size == guide.edges.size and every i in 0..guide.edges.size {
    shade = shades.at(guide.edges[i])
    (shade != 0 or bent.edges[i] == guide.edges[i])
      and (shade != full_shade
        or not (0 <= i + step < guide.edges.size)
        or bent.edges[i] == guide.edges[i + step])
  }
}

pub spec fn Spoke.is_in_band(self, band: Int, radius: Int) -> Bool {
  0 <= band < @edges.size - 1 and @edges[band] <= radius < @edges[band + 1]
}

pub spec fn Spoke.is_dark(self, radius: Int) -> Bool {
  any band in 0..@edges.size { band % 2 == 0 and @is_in_band(band, radius) }
}

// Whether the face has just this shade at the edges of a band, and of the band on each side of it.
pub spec fn is_solid(guide: Spoke, band: Int, shades: Shades, shade: Int) -> Bool {
  1 <= band < guide.edges.size - 2
    and every i in band - 1..=band + 2 { shades.at(guide.edges[i]) == shade }
}

// Where the face is solidly dark, no light gets through the two fans.
pub proof fn dark_parts_are_dark(
  bent: Spoke,
  guide: Spoke,
  shades: Shades,
  direction: Direction,
  band: Int,
  radius: Int,
) {
  require is_bent_from(bent, guide, shades, direction)
  require guide.is_in_band(band, radius) and is_solid(guide, band, shades, full_shade)
  claim guide.is_dark(radius) or bent.is_dark(radius)

  // The point is in neighboring bands of the two fans, so one of those is ink.
  prove bent.is_in_band(if direction == :outward { band - 1 } else { band + 1 }, radius)
}

// Where the face is solidly light, the second fan blocks no light that the first lets through.
pub proof fn light_parts_are_light(
  bent: Spoke,
  guide: Spoke,
  shades: Shades,
  direction: Direction,
  band: Int,
  radius: Int,
) {
  require is_bent_from(bent, guide, shades, direction)
  require guide.is_in_band(band, radius) and is_solid(guide, band, shades, 0)
  claim guide.is_dark(radius) == (band % 2 == 0)
  claim bent.is_dark(radius) == (band % 2 == 0)
}
