// How near the player is to the next thing to find, as in the game of hot and cold.
import ./rig { Rig }
import ./secret { Expression }

// In percent. A loose fan is measured against the pivot, and a pinned one against the nearest of
// the faces that are sought.
pub fn warmth(rig: Rig, sought: [Expression]) -> Int {
  if not rig.is_pinned() { return nearness(rig.miss(), 110.0) }
  if rig.showing() is not none { return 100 }
  degrees_off = sought.map(it => (F64(rig.secret.alignment(it).turn) - rig.turn()).abs())
  degrees_off.min().map(degrees => nearness(degrees, 9.0)) else 0
}

fn nearness(distance: F64, halfway: F64) -> Int {
  (100.0 * halfway / (halfway + distance)).round().to_int_clamped(0, 100)
}

pub table word_for(percent: Int) -> Str {
  0..=24  => "Cold"
  25..=44 => "Cool"
  45..=64 => "Warm"
  65..=99 => "Hot"
  else    => "There!"
}
