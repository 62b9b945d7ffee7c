import ./face { Face }
import ./helpers/tones { checkered }

fn with_cell_changed(take face: Face) -> Face {
  face.set(85, 85, not face.is_ink(85, 85))
  face
}

test "any change to the drawing, the spacing, the pivot or the size gives another tag" {
  design = checkered(8, 55)
  designs = [
    design,
    Design { ..design, first: with_cell_changed(design.first) },
    Design { ..design, second: with_cell_changed(design.second) },
    Design { ..design, first: design.second, second: design.first },
    Design { ..design, spacing: 12 },
    Design { ..design, seed: 56 },
  ]

  tags = designs.flat_map(it => PrintSize.all.map(size => tag_of(it, size)))
  expect Set.of(tags).size == 12 and tags.all(tag => tag.size == 6)
  expect tag_of(checkered(8, 55), :small) == tags[0]
}
