fn tube(rows: Size) -> Piece {
  Piece { name: "tube", stitches: List.filled(rows, 10), colors: List.filled(rows, none) }
}

fn Garment.levels_of(self, index: Size) -> List<Int> {
  placed = @pieces[index]
  List.filled_by(placed.piece.rows(), row => @level(placed, row))
}

test "a sleeve that's longer than the body hangs below it, and the yoke is above both" {
  var garment = Garment(tube(3))
  garment.add(tube(5), Join { row: 4, relation: :beside, other: 0, other_row: 2 })
  garment.add(tube(2), Join { row: 0, relation: :above, other: 0, other_row: 2 })

  expect garment.levels() == 7
  expect garment.levels_of(0) == [2, 3, 4]
  expect garment.levels_of(1) == [0, 1, 2, 3, 4]
  expect garment.levels_of(2) == [5, 6]
}

test "a sleeve may be knitted downward from a yoke that was knitted upward" {
  yoke = tube(2)
  sleeve = Piece { ..tube(3), is_downward: true }
  var garment = Garment(yoke)
  garment.add(sleeve, Join {
    row: sleeve.top_row(),
    relation: :below,
    other: 0,
    other_row: yoke.bottom_row(),
  })

  expect garment.levels_of(0) == [3, 4]
  expect garment.levels_of(1) == [2, 1, 0]
}
