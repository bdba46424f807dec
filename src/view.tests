fn places(view: View, layout: Layout) -> List<(Int, Int, Int)> {
  view.tiles(layout).map(tile => (tile.level, tile.column, tile.row))
}

test "a line of the page comes coarse first, and then from the center outward" {
  view = View { level: 0, x: 70, y: 40, width: 100, height: 10 }
  expect places(view, Layout(128, 128))
    == [(2, 0, 0), (1, 1, 0), (1, 0, 0), (0, 2, 1), (0, 1, 1), (0, 3, 1), (0, 0, 1)]
}

test "a view that fits a tile exactly shows none of its neighbors" {
  view = View { level: 0, x: 48, y: 48, width: 32, height: 32 }
  expect places(view, Layout(128, 128)) == [(2, 0, 0), (1, 0, 0), (0, 1, 1)]
}

test "a view that's zoomed out covers more of the scan, and wants no finer tiles" {
  view = View { level: 1, x: 50, y: 10, width: 32, height: 32 }
  expect places(view, Layout(128, 128)) == [(2, 0, 0), (1, 0, 0), (1, 1, 0)]
}

test "a view may hang over every edge" {
  view = View { level: 0, x: 32, y: 0, width: 8192, height: 8192 }
  expect places(view, Layout(33, 1)) == [(1, 0, 0), (0, 1, 0), (0, 0, 0)]
}
