// The page has 4 by 4 of the finest tiles, and these views each show just one of them.
const top_left = View { level: 0, x: 16, y: 16, width: 32, height: 32 }
const bottom_right = View { ..top_left, x: 112, y: 112 }

fn start(view: View) -> Schedule { Schedule(Layout(128, 128), view) }

fn at(level: Int, column: Int, row: Int) -> Tile { Tile { level, column, row } }

fn Schedule.drain(edit self, has_time_to_spare: Bool = false) -> List<Tile> {
  var tiles = List<Tile>()
  while @next(has_time_to_spare) is some(tile) { tiles.push(tile) }
  tiles
}

test "a view's tiles are sent once each, and a pan sends only what's new" {
  var schedule = start(top_left)
  expect schedule.drain() == [at(2, 0, 0), at(1, 0, 0), at(0, 0, 0)]
  schedule.look_at(bottom_right)
  expect schedule.drain() == [at(1, 1, 1), at(0, 3, 3)]
  schedule.look_at(top_left)
  expect schedule.drain().is_empty()
}

test "a lost tile is sent again while it's visible, unless its acknowledgment turns up" {
  var schedule = start(top_left)
  for tile in schedule.drain() { schedule.mark_lost(tile) }
  schedule.acknowledge(at(1, 0, 0))
  schedule.look_at(bottom_right)
  expect schedule.drain() == [at(2, 0, 0), at(1, 1, 1), at(0, 3, 3)]
  schedule.look_at(top_left)
  expect schedule.drain() == [at(0, 0, 0)]
}

test "acknowledging a tile that was never sent doesn't let its detail go first" {
  var schedule = start(top_left)
  for tile in [at(2, 0, 0), at(1, 0, 0), at(9, 500, 500)] { schedule.acknowledge(tile) }
  expect schedule.drain() == [at(2, 0, 0), at(1, 0, 0), at(0, 0, 0)]
}

test "spare time completes the page, coarse tiles first" {
  var schedule = Schedule(Layout(65, 33), View { ..top_left, x: 64, width: 1 })
  expect schedule.drain() == [at(2, 0, 0), at(1, 1, 0), at(0, 2, 0)]
  expect schedule.drain(has_time_to_spare: true)
    == [at(1, 0, 0), at(0, 0, 0), at(0, 1, 0), at(0, 0, 1), at(0, 1, 1), at(0, 2, 1)]
}

test "after a pan, visible tiles go ahead of old retries, and only the finest of those are sent" {
  var schedule = start(top_left)
  for tile in schedule.drain() { schedule.mark_lost(tile) }
  schedule.look_at(bottom_right)
  sent = schedule.drain(has_time_to_spare: true)
  expect sent[..6] == [at(2, 0, 0), at(1, 1, 1), at(0, 3, 3), at(1, 1, 0), at(1, 0, 1), at(0, 0, 0)]
  expect not sent.has(at(1, 0, 0))
}

type Spot = Int where 0 <= it < 150
type Zoom = Int where 0 <= it <= 3
type Screen = Int where 1 <= it <= 100
type Step = look(Zoom, Spot, Spot, Screen, Screen) | send(Bool) | acknowledge(u8) | lose(u8)

// A slow schedule for a page of 150 by 150, which is written from the spec and goes pixel by pixel.
type Model { view: View, sent: List<Tile> = [], lost: Set<Tile> = Set(), held: Set<Tile> = Set() }

// How far the tile's nearest pixel on the screen is from the center, if it has one there.
fn nearest_on_screen(center: Int, screen: Int, position: Int, level: Int) -> Int? {
  var nearest: Int? = none
  for pixel in center - screen / 2..center - screen / 2 + screen {
    if 0 <= pixel < 150 and pixel >> (5 + level) == position {
      nearest = min(nearest else 150, (pixel - center).abs())
    }
  }

  nearest
}

// The tile with the lowest priority goes first, and one with none isn't sent.
fn Model.priority(self, tile: Tile, has_time_to_spare: Bool) -> (Int, Int, Int)? {
  is_new = not @sent.has(tile)
  if not is_new and not @lost.has(tile) { return none }
  if tile.level >= @view.level
      and nearest_on_screen(@view.x, @view.width << @view.level, tile.column, tile.level)
        is some(dx)
      and nearest_on_screen(@view.y, @view.height << @view.level, tile.row, tile.level)
        is some(dy) {
    return (0, -tile.level, dx * dx + dy * dy)
  }

  if has_time_to_spare and (is_new or tile.level == 0) { (1, -tile.level, 0) } else { none }
}

fn Model.next(edit self, has_time_to_spare: Bool) -> Tile? {
  var choices = List<((Int, Int, Int), Tile)>()
  for level, side in [5, 3, 2, 1] {
    for i in 0..side * side {
      tile = at(level, i % side, i / side)
      if @priority(tile, has_time_to_spare) is some(priority) { choices.push((priority, tile)) }
    }
  }

  tile = (try choices.min_by(choice => choice.0)).1
  @sent.push(tile)
  @lost.swap_remove(tile)
  tile
}

test "a schedule agrees with a slow model" (steps: List<Step>) {
  var schedule = Schedule(Layout(150, 150), top_left), model = Model { view: top_left }
  for step in steps {
    match step {
      :look(level, x, y, width, height) => {
        model.view = View { level, x, y, width, height }
        schedule.look_at(model.view)
      }
      :send(has_time_to_spare) => {
        for _ in 0..4 {
          expect schedule.next(has_time_to_spare) == model.next(has_time_to_spare)
        }
      }
      :acknowledge(index) => {
        tile = model.sent.get(index % 48) else continue
        schedule.acknowledge(tile)
        model.held.add(tile)
        model.lost.swap_remove(tile)
      }
      :lose(index) => {
        tile = model.sent.get(index % 48) else continue
        schedule.mark_lost(tile)
        if not model.held.has(tile) { model.lost.add(tile) }
      }
    }
  }

  for tile in schedule.drain(has_time_to_spare: true) { expect model.next(true) == tile }
  expect model.next(true) is none
}
