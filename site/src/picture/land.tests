import ../rules/grid { Spot, tile_at }

test "the countryside's tiles reach 16 m past the map, however far an area goes" {
  tiles = Area { from: point(-500.0, -500.0), to: point(500.0, 500.0) }.tiles()
  corners = [tiles[0], tiles[tiles.size - 1]].map(tile => (tile.east(), tile.south()))
  expect tiles.size == 120 * 80 and corners == [(-16, -16), (103, 63)]
}

test "each tile of the map shows the spots that it's over, and no tile beyond it has any" {
  for tile in countryside.tiles() {
    middle = point(F64(tile.east()) + 0.5, F64(tile.south()) + 0.5)
    expected: Int? = if whole_lake.is_near(middle, 0.0) { Spot.under(middle).tile() } else { none }
    expect tile_at(tile.east(), tile.south()) == expected
  }
}
