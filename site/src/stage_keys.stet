// Playing by keyboard.
import widgets/shortcuts
import ./geometry { point }
import ./rig { Rig }

// This is shorter than the pin's reach, so the keys can't step over the pivot.
const stride = 16.0

pub table Move | label: Str                       | keys: Str {
  left         | "Slide left, or turn if pinned"  | "left"
  right        | "Slide right, or turn if pinned" | "right"
  up           | "Slide up"                       | "up"
  down         | "Slide down"                     | "down"
  turn_left    | "Turn left"                      | "shift+left"
  turn_right   | "Turn right"                     | "shift+right"
}

pub fn commands() -> List<shortcuts.Command<Move>> {
  Move.all.map(move => shortcuts.Command { id: move, label: move.label, keys: move.keys })
}

pub fn Move.applied_to(self, rig: Rig) -> Rig {
  // It takes a longer stride to pull the pin out.
  upright_stride = if rig.is_pinned() { 2.0 * stride } else { stride }
  match self {
    :left if not rig.is_pinned() => rig.slid(:front, point(-stride, 0.0))
    :right if not rig.is_pinned() => rig.slid(:front, point(stride, 0.0))
    :left | :turn_left => rig.turned(:front, -1.0)
    :right | :turn_right => rig.turned(:front, 1.0)
    :up => rig.slid(:front, point(0.0, -upright_stride))
    :down => rig.slid(:front, point(0.0, upright_stride))
  }
}
