expect Layout(1, 1).top == 0
expect Layout(32, 32).top == 0
expect Layout(32, 33).top == 1
expect Layout(max_side, 1).top == 10

test "a ragged edge gets a tile of its own" {
  layout = Layout(65, 64)
  expect [0, 1, 2].map(level => (layout.columns(level), layout.rows(level)))
    == [(3, 2), (2, 1), (1, 1)]
  expect layout.has(Tile { level: 0, column: 2, row: 1 })
  expect not layout.has(Tile { level: 0, column: 2, row: 2 })
  expect not layout.has(Tile { level: 3, column: 0, row: 0 })
}

test "a tile at an edge has fewer pixels" {
  tiles = [(0, 1, 0), (0, 2, 0), (0, 2, 1), (1, 1, 0)]
  expect tiles.map(((level, column, row)) => Layout(65, 35).pixels_in(Tile { level, column, row }))
    == [32 * 32, 1 * 32, 1 * 3, 1 * 18]
}
