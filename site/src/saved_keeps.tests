import codec
import json
import random
import ./helpers/faces { ground_for }
import ./design { Design }
import ./face { Face, cell_count, cells_across }
import ./geometry { Pose, point }
import ./kept_cells { KeptCells, Pass }

test "what is kept comes back from its code" (runs: List<(Pass?, u16)>) {
  var passes = List<Pass?>()
  for (pass, size) in runs { passes.grow_by(size % 600, pass) }
  passes.grow_by(cell_count, none)
  passes.truncate(cell_count)
  kept = KeptCells { passes }
  expect SavedKeeps { second: Entry { code: packed(kept) } }.on(:second) == kept
}

// A level line of ink, 32 cells long and 2 deep.
fn whisker_at(top: Int) -> Face {
  Face.inked_where((x, y) => 69 <= x < 101 and top <= y < top + 2)
}

fn design_of(first: Face, second: Face = Face.blank()) -> Design {
  Design { first, second, seed: 1 }
}

fn count_kept(keeps: SavedKeeps, expression: Expression = :first) -> Int {
  keeps.on(expression).passes.count(it => it is not none)
}

test "a code that is cut short, or runs on, keeps nothing" {
  code = packed(KeptCells.nothing().with_all(whisker_at(24), 8))
  for size in 0..code.size { expect unpacked(code.first_bytes(size)) is none }
  runs = codec.from_base64(code) else panic("a code is base64")
  expect unpacked(codec.base64_url(runs + [9, 1])) is none
  expect count_kept(SavedKeeps { first: Entry { code: "not a code" } }) == 0
}

test "what this version saves still reads as the same cells" {
  code =
    codec.base64_url(concat([[9, 2, 16, 1, 0, 82], List.filled_by(226, i => u8(255 * (i % 2)))]))
  passes = json.decode<SavedKeeps>(`{"second":{"code":"` + code + `"}}`).on(:second).passes
  (ink, gap) = (Pass { is_ink: true, spacing: 8 }, Pass { is_ink: false, spacing: 16 })
  expect passes[..4] == [some(ink), some(ink), some(gap), none]
}

test "each face has its own Keep" {
  design = design_of(whisker_at(24), second: whisker_at(11))
  var keeps = SavedKeeps.nothing()
  keeps.keep(:first, design)
  expect (count_kept(keeps), count_kept(keeps, expression: :second)) == (64, 0)
  keeps.keep(:second, design)
  keeps.show_again(:first)
  expect (count_kept(keeps), count_kept(keeps, expression: :second)) == (0, 64)
}

test "an earlier Keep comes back with its detail, and beside a later one, until it's shown again" {
  (upper, lower, is_shown) = (whisker_at(24), whisker_at(90), each(true, false))
  var keeps = SavedKeeps.nothing()
  keeps.keep(:first, design_of(upper))
  earlier = copy keeps
  keeps.follow(design_of(upper), design_of(lower), :drawing)
  expect count_kept(keeps) == 0
  if is_shown { keeps.show_again(:first) }
  keeps.keep(:first, design_of(lower))

  both = Face.inked_where((x, y) => upper.is_ink(x, y) or lower.is_ink(x, y))
  keeps.follow(design_of(lower), design_of(both), :undo_or_redo(earlier))
  expect count_kept(keeps) == (if is_shown { 64 } else { 128 })
}

// Lengths are in cells, and the line runs along its pose's y axis.
test "all along a kept line or gap that's shaved, what is too fine is ringed" (seed: u64) {
  set_time_limit(120s)
  var rng = random.new(seed)
  for is_ink in [true, false] {
    pose = Pose { rivet: point(85.0 + rng.float(), 85.0 + rng.float()), tilt: 360.0 * rng.float() }
    kept_at = 6 + 2 * rng.below(6)
    width = 2.5 + rng.float() * (F64(kept_at / 2) - 3.0)
    var wide = ground_for(is_ink), keeps = SavedKeeps.nothing()
    wide.stroke(pose.to_stage(point(0.0, -30.0)), pose.to_stage(point(0.0, 30.0)), width, is_ink)
    keeps.keep(:first, Design { ..design_of(wide), spacing: kept_at })

    var thin = copy wide
    aside = 5.0 + width / 2.0 - (1.5 + rng.float() * (width - 2.5))
    thin.stroke(
      pose.to_stage(point(aside, -40.0)),
      pose.to_stage(point(aside, 40.0)),
      10.0,
      not is_ink,
    )
    spacing = 6 + 2 * rng.below(kept_at / 2 - 2)
    keeps.follow(
      Design { ..design_of(wide), spacing },
      Design { ..design_of(thin), spacing },
      :drawing,
    )

    for i, standing in keeps.on(:first).standings(thin, spacing) {
      at = pose.to_fan(point(F64(i % cells_across) + 0.5, F64(i / cells_across) + 0.5))
      expect standing != :kept or at.y.abs() > 30.0
    }
  }
}
