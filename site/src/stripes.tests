const guide = Spoke { edges: [0, 100, 300, 400, 700, 800] }

test "stripes stay where they are under a light face" {
  expect guide.bent(Shades {}, each(:outward, Direction.inward)) == guide
}

test "stripes move into the gaps under a dark face" {
  dark = Shades { levels: List.filled(9, full_shade) }
  expect guide.bent(dark, :outward).edges == [100, 300, 400, 700, 800, 800]
  expect guide.bent(dark, :inward).edges == [0, 0, 100, 300, 400, 700]
}

test "each edge moves by the shade at its own radius" {
  shades = Shades { levels: [0, 0, 0, 16, 32, 0, 0, 64] }
  expect guide.bent(shades, :outward).edges == [0, 100, 325, 550, 800, 800]
}
