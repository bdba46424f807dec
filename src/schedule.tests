// The page has 4 by 4 of the finest tiles, and these views each show just one of them.
const top_left = View { level: 0, x: 16, y: 16, width: 32, height: 32 }
const bottom_right = View { ..top_left, x: 112, y: 112 }

fn start(view: View) -> Schedule { Schedule(Layout(128, 128), view) }

fn at(level: Int, column: Int, row: Int) -> Tile { Tile { level, column, row } }

fn Schedule.drain(edit self) -> List<Tile> {
  var tiles = List<Tile>()
  while @next() is some(tile) { tiles.push(tile) }
  tiles
}

test "a view's tiles are sent once each, and a pan sends only what's new" {
  var schedule = start(top_left)
  expect schedule.drain() == [at(2, 0, 0), at(1, 0, 0), at(0, 0, 0)]
  schedule.look_at(bottom_right)
  expect schedule.drain() == [at(1, 1, 1), at(0, 3, 3)]
  schedule.look_at(top_left)
  expect schedule.drain().is_empty()
}

test "a lost tile is sent again while it's visible, unless its acknowledgment turns up" {
  var schedule = start(top_left)
  for tile in schedule.drain() { schedule.mark_lost(tile) }
  schedule.acknowledge(at(1, 0, 0))
  schedule.look_at(bottom_right)
  expect schedule.drain() == [at(2, 0, 0), at(1, 1, 1), at(0, 3, 3)]
  schedule.look_at(top_left)
  expect schedule.drain() == [at(0, 0, 0)]
}

test "acknowledging a tile that was never sent doesn't let its detail go first" {
  var schedule = start(top_left)
  for tile in [at(2, 0, 0), at(1, 0, 0), at(9, 500, 500)] { schedule.acknowledge(tile) }
  expect schedule.drain() == [at(2, 0, 0), at(1, 0, 0), at(0, 0, 0)]
}
