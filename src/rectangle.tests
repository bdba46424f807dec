fn tiles_of(area: Rectangle, layout: Layout) -> List<(Int, Int, Int)> {
  var tiles = List<Tile>(), place: Tile? = layout.first()
  while place is some(tile) {
    tiles.push(tile)
    place = area.after(tile, layout)
  }

  tiles.map(tile => (tile.level, tile.column, tile.row))
}

test "a rectangle that fits a tile exactly touches none of its neighbors" {
  expect tiles_of(Rectangle { left: 64, top: 32, width: 32, height: 32 }, Layout(128, 128))
    == [(2, 0, 0), (1, 1, 0), (0, 2, 1)]
}

test "a rectangle's tiles go from the top level down, row by row" {
  expect tiles_of(Rectangle { left: 63, top: 31, width: 2, height: 2 }, Layout(128, 128))
    == [(2, 0, 0), (1, 0, 0), (1, 1, 0), (0, 1, 0), (0, 2, 0), (0, 1, 1), (0, 2, 1)]
}

test "a whole page's tiles include those on a ragged edge" {
  layout = Layout(33, 1)
  expect tiles_of(whole_page(layout), layout) == [(1, 0, 0), (0, 0, 0), (0, 1, 0)]
}
