import ./rectangle { Rectangle }

// The page has 4 by 4 of the finest tiles, and these views each show just one of them.
const top_left = View { level: 0, x: 16, y: 16, width: 32, height: 32 }
const bottom_right = View { ..top_left, x: 112, y: 112 }

fn start(view: View) -> Schedule { Schedule(Layout(128, 128), view) }

fn at(level: Int, column: Int, row: Int) -> Tile { Tile { level, column, row } }

fn Schedule.drain(edit self, has_time_to_spare: Bool = false) -> List<Tile> {
  var tiles = List<Tile>()
  while @next(has_time_to_spare) is some(tile) { tiles.push(tile) }
  tiles
}

test "a view's tiles are sent once each, and a pan sends only what's new" {
  var schedule = start(top_left)
  expect schedule.drain() == [at(2, 0, 0), at(1, 0, 0), at(0, 0, 0)]
  schedule.look_at(bottom_right)
  expect schedule.drain() == [at(1, 1, 1), at(0, 3, 3)]
  schedule.look_at(top_left)
  expect schedule.drain().is_empty()
}

test "a lost tile is sent again while it's visible, unless its acknowledgment turns up" {
  var schedule = start(top_left)
  for tile in schedule.drain() { schedule.mark_lost(tile) }
  schedule.acknowledge(at(1, 0, 0))
  schedule.look_at(bottom_right)
  expect schedule.drain() == [at(2, 0, 0), at(1, 1, 1), at(0, 3, 3)]
  schedule.look_at(top_left)
  expect schedule.drain() == [at(0, 0, 0)]
}

test "acknowledging a tile that was never sent doesn't let its detail go first" {
  var schedule = start(top_left)
  for tile in [at(2, 0, 0), at(1, 0, 0), at(9, 500, 500)] { schedule.acknowledge(tile) }
  expect schedule.drain() == [at(2, 0, 0), at(1, 0, 0), at(0, 0, 0)]
}

test "spare time completes the page, coarse tiles first" {
  var schedule = Schedule(Layout(65, 33), View { ..top_left, x: 64, width: 1 })
  expect schedule.drain() == [at(2, 0, 0), at(1, 1, 0), at(0, 2, 0)]
  expect schedule.drain(has_time_to_spare: true)
    == [at(1, 0, 0), at(0, 0, 0), at(0, 1, 0), at(0, 0, 1), at(0, 1, 1), at(0, 2, 1)]
}

test "after a pan, visible tiles go ahead of old retries, and only the finest of those are sent" {
  var schedule = start(top_left)
  for tile in schedule.drain() { schedule.mark_lost(tile) }
  schedule.look_at(bottom_right)
  sent = schedule.drain(has_time_to_spare: true)
  expect sent[..6] == [at(2, 0, 0), at(1, 1, 1), at(0, 3, 3), at(1, 1, 0), at(1, 0, 1), at(0, 0, 0)]
  expect not sent.has(at(1, 0, 0))
}

test "spare time takes a clip's rectangles in order, and then the rest only if it's wanted" {
  var schedule = start(top_left)
  _ = schedule.drain()
  wants_rest = each(false, true)
  rectangles: List<Rectangle> = [
    Rectangle { left: 127, top: 127, width: 1, height: 1 },
    Rectangle { left: 63, top: 0, width: 2, height: 1 },
  ]
  schedule.set_clip(Clip { wants_rest, rectangles })
  sent = schedule.drain(has_time_to_spare: true)
  expect sent[..5] == [at(1, 1, 1), at(0, 3, 3), at(1, 1, 0), at(0, 1, 0), at(0, 2, 0)]
  expect sent.size == if wants_rest { 21 - 3 } else { 5 }
}

type Spot = Int where 0 <= it < 150
type Zoom = Int where 0 <= it <= 3
type Screen = Int where 1 <= it <= 100

// These are two opposite corners of each rectangle.
type Corners = List<(Spot, Spot, Spot, Spot)> where it.size <= 8

type Step =
  | look(Zoom, Spot, Spot, Screen, Screen)
  | clip(Bool, Corners)
  | send(Bool)
  | acknowledge(u8)
  | lose(u8)

// A slow schedule for a page of 150 by 150, which is written from the spec and goes pixel by pixel.
type Model {
  view: View,
  wants_rest: Bool = true,
  rectangles: List<Rectangle> = [],
  sent: List<Tile> = [],
  lost: Set<Tile> = Set(),
  held: Set<Tile> = Set(),
}

fn has_pixel_in(start: Int, size: Int, position: Int, level: Int) -> Bool {
  for pixel in start..start + size {
    if pixel >> (5 + level) == position { return true }
  }

  false
}

// How far the tile's nearest pixel on the screen is from the center, if it has one there.
fn nearest_on_screen(center: Int, screen: Int, position: Int, level: Int) -> Int? {
  var nearest: Int? = none
  for pixel in center - screen / 2..center - screen / 2 + screen {
    if 0 <= pixel < 150 and pixel >> (5 + level) == position {
      nearest = min(nearest else 150, (pixel - center).abs())
    }
  }

  nearest
}

// The tile with the lowest priority goes first, and one with none isn't sent.
fn Model.priority(self, tile: Tile, has_time_to_spare: Bool) -> (Int, Int, Int)? {
  is_new = not @sent.has(tile)
  if not is_new and not @lost.has(tile) { return none }
  if tile.level >= @view.level
      and nearest_on_screen(@view.x, @view.width << @view.level, tile.column, tile.level)
        is some(dx)
      and nearest_on_screen(@view.y, @view.height << @view.level, tile.row, tile.level)
        is some(dy) {
    return (0, -tile.level, dx * dx + dy * dy)
  }

  if not has_time_to_spare or not (is_new or tile.level == 0) { return none }
  for i, area in @rectangles {
    if has_pixel_in(area.left, area.width, tile.column, tile.level)
        and has_pixel_in(area.top, area.height, tile.row, tile.level) {
      return (1 + i, -tile.level, 0)
    }
  }

  if @wants_rest { (9, -tile.level, 0) } else { none }
}

fn Model.next(edit self, has_time_to_spare: Bool) -> Tile? {
  var choices = List<((Int, Int, Int), Tile)>()
  for level, side in [5, 3, 2, 1] {
    for i in 0..side * side {
      tile = at(level, i % side, i / side)
      if @priority(tile, has_time_to_spare) is some(priority) { choices.push((priority, tile)) }
    }
  }

  tile = (try choices.min_by(choice => choice.0)).1
  @sent.push(tile)
  @lost.swap_remove(tile)
  tile
}

test "a schedule agrees with a slow model" (steps: List<Step>) {
  var schedule = Schedule(Layout(150, 150), top_left), model = Model { view: top_left }
  for step in steps {
    match step {
      :look(level, x, y, width, height) => {
        model.view = View { level, x, y, width, height }
        schedule.look_at(model.view)
      }
      :clip(wants_rest, corners) => {
        model.wants_rest = wants_rest
        model.rectangles = corners.map(((x, y, other_x, other_y)) => Rectangle {
          left: min(x, other_x),
          top: min(y, other_y),
          width: (x - other_x).abs() + 1,
          height: (y - other_y).abs() + 1,
        })

        schedule.set_clip(Clip { wants_rest, rectangles: model.rectangles })
      }
      :send(has_time_to_spare) => {
        for _ in 0..4 {
          expect schedule.next(has_time_to_spare) == model.next(has_time_to_spare)
        }
      }
      :acknowledge(index) => {
        tile = model.sent.get(index % 48) else continue
        schedule.acknowledge(tile)
        model.held.add(tile)
        model.lost.swap_remove(tile)
      }
      :lose(index) => {
        tile = model.sent.get(index % 48) else continue
        schedule.mark_lost(tile)
        if not model.held.has(tile) { model.lost.add(tile) }
      }
    }
  }

  for tile in schedule.drain(has_time_to_spare: true) { expect model.next(true) == tile }
  expect model.next(true) is none
}
