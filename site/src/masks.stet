// The four pairs that come with the page.
import ./design { Design }
import ./detail { usual_spacing }
import ./face { Face }
import ./mend { smoothed }
import ./sketch { Mark, cut, ink, sketched, slit }

pub table Act | title: Str   | first_name: Str | second_name: Str | seed: u16 {
  player      | "The Player" | "Comedy"        | "Tragedy"        | 11
  fox         | "The Fox"    | "Cunning"       | "Alarm"          | 22
  demon       | "The Demon"  | "Fury"          | "Glee"           | 33
  fool        | "The Fool"   | "Mischief"      | "Woe"            | 44
}

pub fn Act.design(self) -> Design {
  (head, first, second) = match self {
    :player => (player_head, comedy, tragedy)
    :fox => (fox_head, cunning, alarm)
    :demon => (demon_head, fury, glee)
    :fool => (fool_head, mischief, woe)
  }

  Design { first: mask(head + first), second: mask(head + second), seed: @seed }
}

// What a maker finds on the pads at first.
pub fn sample_design() -> Design { Design { first: mask(smile), second: mask(gasp), seed: 55 } }

// A head with no features, for a maker to start from.
pub fn blank_mask() -> Face { mask([shield]) }

fn mask(marks: [Mark]) -> Face { smoothed(sketched(marks), usual_spacing) }

const shield = ink("M 0,-62 Q 28,-62 49,-68 Q 66,-40 62,-4 Q 58,42 34,67 Q 17,83 0,83")

const player_head: List<Mark> = [shield, cut("M 0,-12 Q 4,4 11,10 Q 7,17 0,17")]

const comedy: List<Mark> = [
  slit("M 12,-44 Q 28,-57 46,-44"),
  cut("M 11,-11 Q 15,-35 31,-34 Q 47,-33 51,-11 Q 31,-26 11,-11"),
  cut("M 0,30 Q 26,30 46,9 Q 43,44 22,59 Q 11,67 0,67"),
]

const tragedy: List<Mark> = [
  slit("M 9,-51 Q 22,-34 50,-29"),
  cut("M 11,-31 Q 26,-19 51,-15 Q 40,0 25,-5 Q 12,-11 11,-31"),
  cut("M 43,4 Q 55,26 43,27 Q 31,26 43,4"),
  cut("M 0,27 Q 28,27 31,59 Q 16,48 0,49"),
]

const fox_head: List<Mark> = [
  ink(
    "M 0,-38 Q 12,-38 18,-41 Q 30,-62 47,-70 Q 62,-46 57,-18 Q 64,6 80,20 Q 56,32 39,52 Q 20,83 0,84"
  ),
  cut("M 29,-37 Q 35,-49 44,-55 Q 50,-43 47,-29"),
  cut("M 0,-31 Q 10,-19 0,-9"),
]

const cunning: List<Mark> = [
  cut("M 11,9 Q 22,-15 51,-14 Q 42,7 11,9"),
  ink("M 28,-16 L 35,-16 L 34,-1 L 28,0"),
  cut("M 0,33 L 9,30 Q 26,32 58,17 Q 30,38 21,54 Q 12,72 0,72"),
  ink("M 0,28 L 12,28 Q 13,42 3,46 L 3,51 Q 16,52 28,38 L 31,44 Q 18,60 0,58"),
]

const alarm: List<Mark> = [
  cut("M 13,-2 Q 14,-20 31,-20 Q 48,-19 48,-2 Q 47,15 31,15 Q 14,15 13,-2"),
  ink("M 22,-1 Q 22,-9 29,-9 Q 36,-9 36,-1 Q 36,7 29,7 Q 22,7 22,-1"),
  cut("M 0,22 L 10,22 Q 8,32 0,35"),
  cut("M 0,42 Q 16,43 16,57 Q 14,74 0,74"),
  slit("M 26,30 L 54,23"),
  slit("M 25,41 L 38,40"),
]

const demon_head: List<Mark> = [
  ink(
    "M 0,-48 Q 14,-48 24,-44 Q 38,-54 36,-76 Q 60,-56 50,-30 Q 58,-20 59,-10 L 79,-22 Q 76,8 61,18 Q 64,52 38,70 Q 20,83 0,83"
  ),
  cut("M 0,2 Q 6,10 15,12 Q 12,21 0,20"),
]

const fury: List<Mark> = [
  slit("M 8,-21 Q 20,-33 38,-36", width: 7.0),
  cut("M 10,-5 L 48,-25 Q 51,6 10,-1"),
  ink("M 24,-16 L 34,-21 Q 38,-8 30,-7 Q 24,-7 24,-16"),
  cut("M 0,31 Q 20,29 36,24 Q 54,34 42,57 Q 22,61 0,65"),
  ink("M 18,26 L 34,22 L 28,50"),
  ink("M 5,67 L 12,47 L 20,64"),
]

const glee: List<Mark> = [
  slit("M 11,-31 Q 24,-40 38,-31"),
  slit("M 44,-19 L 17,-9 L 45,-2", width: 8.0),
  cut("M 0,31 Q 30,31 51,15 Q 50,52 26,65 Q 14,73 0,73"),
  ink("M 20,27 L 37,20 L 30,48"),
  ink("M 0,54 Q 14,46 18,72 L 0,76"),
]

const fool_head: List<Mark> = [
  ink(
    "M 0,-72 Q 12,-62 15,-46 Q 48,-76 70,-34 L 66,-30 Q 52,-42 47,-22 Q 56,10 48,40 Q 34,80 0,84"
  ),
  ink("M 0,-84 Q 9,-84 9,-76 Q 9,-67 0,-66"),
  ink("M 61,-25 Q 61,-34 70,-34 Q 79,-33 79,-25 Q 79,-16 70,-16 Q 61,-16 61,-25"),
  cut("M 0,-14 L 17,-27 L 38,-18 Q 46,10 40,38 Q 28,72 0,75"),
  ink("M 0,18 Q 9,18 9,26 Q 9,34 0,34"),
]

const mischief: List<Mark> = [
  ink("M 11,5 Q 11,-9 21,-9 Q 31,-9 31,5 Q 31,16 21,16 Q 11,16 11,5", half: :left),
  ink("M 9,7 Q 21,-12 36,6 L 33,12 Q 22,1 12,12", half: :right),
  ink("M 0,44 Q 20,44 33,29 Q 27,64 0,64"),
]

const woe: List<Mark> = [
  ink("M 10,-7 Q 20,3 36,5 Q 30,18 18,14 Q 9,9 10,-7"),
  ink("M 27,21 Q 38,39 27,40 Q 16,39 27,21", half: :right),
  ink("M 0,42 Q 18,42 21,60 Q 10,54 0,55"),
]

const smile: List<Mark> = [
  ink("M 15,-16 Q 31,-58 49,-16 Q 31,-30 15,-16"),
  ink("M 0,25 Q 32,25 54,6 Q 46,60 0,60"),
]

const gasp: List<Mark> = [
  ink("M 13,-52 Q 32,-72 50,-45 Q 32,-54 13,-52"),
  ink("M 17,-20 Q 17,-38 30,-38 Q 43,-38 43,-20 Q 43,-3 30,-3 Q 17,-3 17,-20"),
  ink("M 0,14 Q 21,15 21,41 Q 21,68 0,68"),
]

test "no mask has detail too fine for its stripes, and its two faces differ boldly" {
  design = each(Act.player, Act.fox, Act.demon, Act.fool).design()
  expect not detail.too_fine(design.first, design.spacing).has(true)
  expect not detail.too_fine(design.second, design.spacing).has(true)
  changed = Face.inked_where((x, y) => design.first.is_ink(x, y) != design.second.is_ink(x, y))
  expect changed.cells.count(it => it) > 1000
}
