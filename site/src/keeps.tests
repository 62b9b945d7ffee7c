import codec
import json
import ./design { Design }
import ./face { Face, cell_count }
import ./kept { Kept, Pass }

test "what is kept comes back from its code" (runs: List<(Pass?, u16)>) {
  var passes = List<Pass?>()
  for (pass, size) in runs { passes.grow_by(size % 600, pass) }
  passes.grow_by(cell_count, none)
  passes.truncate(cell_count)
  kept = Kept { passes }
  expect Keeps { second: Entry { code: packed(kept) } }.on(:second) == kept
}

// A level line of ink, 32 cells long and 2 deep.
fn whisker_at(top: Int) -> Face {
  Face.inked_where((x, y) => 69 <= x < 101 and top <= y < top + 2)
}

fn design_of(first: Face, second: Face = Face.blank()) -> Design {
  Design { first, second, seed: 1 }
}

fn count_kept(keeps: Keeps, expression: Expression = :first) -> Int {
  keeps.on(expression).passes.count(it => it is not none)
}

test "a code that is cut short, or runs on, keeps nothing" {
  code = packed(Kept.nothing().with_all(whisker_at(24), 8))
  for size in 0..code.size { expect unpacked(code.first_bytes(size)) is none }
  runs = codec.from_base64(code) else panic("a code is base64")
  expect unpacked(codec.base64_url(runs + [9, 1])) is none
  expect count_kept(Keeps { first: Entry { code: "not a code" } }) == 0
}

test "what this version saves still reads as the same cells" {
  code =
    codec.base64_url(concat([[9, 2, 16, 1, 0, 82], List.filled_by(226, i => u8(255 * (i % 2)))]))
  passes = json.decode<Keeps>(`{"second":{"code":"` + code + `"}}`).on(:second).passes
  (ink, gap) = (Pass { is_ink: true, spacing: 8 }, Pass { is_ink: false, spacing: 16 })
  expect passes[..4] == [some(ink), some(ink), some(gap), none]
}

test "each face has its own Keep" {
  design = design_of(whisker_at(24), second: whisker_at(11))
  var keeps = Keeps.nothing()
  keeps.keep(:first, design)
  expect (count_kept(keeps), count_kept(keeps, expression: :second)) == (64, 0)
  keeps.keep(:second, design)
  keeps.show_again(:first)
  expect (count_kept(keeps), count_kept(keeps, expression: :second)) == (0, 64)
}

test "an earlier Keep comes back with its detail, and beside a later one, until it's shown again" {
  (upper, lower, is_shown) = (whisker_at(24), whisker_at(90), each(true, false))
  var keeps = Keeps.nothing()
  keeps.keep(:first, design_of(upper))
  earlier = copy keeps
  keeps.follow(design_of(upper), design_of(lower), Keeps.nothing())
  expect count_kept(keeps) == 0
  if is_shown { keeps.show_again(:first) }
  keeps.keep(:first, design_of(lower))

  both = Face.inked_where((x, y) => upper.is_ink(x, y) or lower.is_ink(x, y))
  keeps.follow(design_of(lower), design_of(both), earlier)
  expect count_kept(keeps) == (if is_shown { 64 } else { 128 })
}
