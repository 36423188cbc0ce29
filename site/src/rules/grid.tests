test "eight spots make a metre, and a point off the grid counts as the closest spot" {
  expect Spot.under(point(2.0, 5.0)) == Spot { column: 16, row: 40 }
  expect Spot.under(point(2.124, 4.999)) == Spot { column: 16, row: 39 }
  expect Spot.under(point(-3.0, 48.0)) == Spot { column: 0, row: 383 }
  expect Spot.under(point(88.0, -0.01)) == Spot { column: 703, row: 0 }
  expect Spot { column: 16, row: 40 }.centre() == point(2.0625, 5.0625)
}

test "a spot is under its own centre" (spot: Spot) { expect Spot.under(spot.centre()) == spot }
