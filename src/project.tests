import ./phrases { small_swatch }
import ./project_file
import ./written { Written }

test "a level's width counts every piece's row at that height, as it's worn" (written: Written) {
  var expected = List.filled(written.height(), 0)
  for at, piece in written.pieces {
    as_worn = if piece.is_downward { piece.stitches().reversed() } else { piece.stitches() }
    bottom = written.bottoms()[at]
    for rise, stitches in as_worn { expected[bottom + rise] += stitches * piece.copies() }
  }

  expect project_file.read(written.text()).widths() == expected
}

test "a color's supply is all of its balls, less the margin" {
  project = project_file.read("""
    {small_swatch}
    ball 5 g red
    ball 2 g blue
    ball 1 g red
    piece body: round, single
    row 1
    """)
  expect project.supplies()
    == [Supply { exact: 540, rough: 540.0 }, Supply { exact: 180, rough: 180.0 }]
}
