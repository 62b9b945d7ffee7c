import ./design { Design }
import ./face { Face, cell_count }
import ./masks { Act }

test "a design comes back from its code" (run: u16, other_run: u8, seed: u16, coarseness: u8) {
  first = Face.inked_where((x, y) => (170 * y + x) / (Int(run) + 1) % 2 == 0)
  second = Face.inked_where((x, y) => (x + y) / (Int(other_run) + 1) % 2 == 1)
  design = Design { first, second, spacing: 6 + 2 * Int(coarseness % 6), seed }
  expect from_code(to_code(design)) == design
}

test "a code that is cut short or out of range is refused" {
  code = to_code(Act.fox.design())
  expect code.starts_with("1.8.22.") and code.size < 2500
  for size in 0..code.size { expect from_code(code.first_bytes(size)) is none }
  for start in ["2.8.22.", "1.7.22.", "1.0.22.", "1.8.-1.", "1.8.22.."] {
    expect from_code(code.replace("1.8.22.", start)) is none
  }
}

test "ink that is off the pad is dropped" {
  square = Face { cells: List.filled(cell_count, true) }
  expect unpacked(packed(square)) == Face.blank().inverted()
}
