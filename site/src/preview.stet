// How a face comes out in the fans, as it's shown beside its pad.
import ./design { Films }
import ./face { cells_across, dots_per_cell }
import ./geometry { Pose }
import ./overlay { Overlay }
import ./scene { Scene }
import ./secret { Alignment }
import ./shading { pad_corner }

const pad_dots = cells_across * dots_per_cell

// This is no mock-up. It's the two real films, overlaid at the recorded alignment.
pub view Preview(films: Frozen<Films>, alignment: Alignment, label: Str) {
  pivot = pad_corner.times(-1.0)
  back = Pose { rivet: pivot.minus(alignment.pivot) }
  front = Pose { rivet: pivot, tilt: F64(alignment.turn) }

  <Overlay
    films={films}
    scene={Scene { back, front }}
    width={pad_dots}
    height={pad_dots}
    label={label}
  />
}
