// What a reader is looking at, and the order in which its tiles are wanted.
must not panic

import ./layout { Count, Layout, Level, Position, Tile, max_side, scale, span }

pub type Coordinate = Int where 0 <= it < max_side
pub type ScreenSide = Int where 1 <= it <= 8192

// A screen of `width` by `height` pixels, which shows `level` and is centered on the scan's pixel
// (x, y). It may hang over the page's edges.
pub data View { level: Level, x: Coordinate, y: Coordinate, width: ScreenSide, height: ScreenSide }

pub fn View.is_on(self, layout: Layout) -> Bool {
  @level <= layout.top and @x < layout.width and @y < layout.height
}

// Pixels of the scan along one axis, from `start` up to but not including `end`.
data Stretch { start: i32, end: i32 } where end > 0

fn stretch(center: Coordinate, screen: ScreenSide, level: Level) -> Stretch {
  size = screen * scale(level)
  start = center - size / 2
  Stretch { start: i32(start), end: i32(start + size) }
}

fn View.across(self) -> Stretch { stretch(@x, @width, @level) }
fn View.down(self) -> Stretch { stretch(@y, @height, @level) }

fn Stretch.touches(self, level: Level, position: Position) -> Bool {
  position * span(level) < @end and @start < (position + 1) * span(level)
}

// Columns or rows, from `first` up to but not including `end`.
data Positions { first: Size, end: Count }

spec fn Positions.has(self, position: Int) -> Bool { @first <= position < @end }

// The positions that it touches, out of the first `count`.
fn Stretch.positions(self, level: Level, count: Count) -> Positions {
  claim every position: Position {
    result.has(position) == (position < count and @touches(level, position))
  }

  Positions {
    first: max(Int(@start), 0) / span(level),
    end: min(Int(@end).ceil_div(span(level)), count),
  }
}

// A tile is visible if it's on the screen, at the view's level or a coarser one.
pub fn View.shows(self, tile: Tile) -> Bool {
  tile.level >= @level
    and @across().touches(tile.level, tile.column)
    and @down().touches(tile.level, tile.row)
}

fn gap(center: Coordinate, level: Level, position: Position) -> Int {
  claim 0 <= result <= 1 << 25

  first = position * span(level)
  last = first + span(level) - 1
  if center < first { first - center } else if center > last { center - last } else { 0 }
}

// The square of the distance from the view's center to the nearest pixel of the tile.
pub fn View.distance_to(self, tile: Tile) -> Int {
  claim 0 <= result <= 1 << 51

  (across, down) = (gap(@x, tile.level, tile.column), gap(@y, tile.level, tile.row))
  across * across + down * down
}

// Lower ranks are wanted sooner: coarser tiles, and within a level those nearer the center.
pub fn View.rank(self, tile: Tile) -> Int { @distance_to(tile) - tile.level * (1 << 52) }

// Whether `first` is visible, and is coarser than `second`, or as coarse and no further from the
// center.
pub spec fn View.may_lead(self, first: Tile, second: Tile) -> Bool {
  @shows(first)
    and first.level >= second.level
    and (first.level > second.level or @distance_to(first) <= @distance_to(second))
}

// Whether these are the visible tiles, in the order that they're wanted.
pub spec fn View.is_listed_by(self, tiles: [Tile], layout: Layout) -> Bool {
  (every tile: Tile { tiles.has(tile) == (layout.has(tile) and @shows(tile)) })
    and every j in 0..tiles.size {
      every i in 0..j { @rank(tiles[i]) <= @rank(tiles[j]) }
    }
}

pub fn View.tiles(self, layout: Layout) -> List<Tile> {
  claim @is_listed_by(result, layout)

  var tiles = List<Tile>()
  for level in @level..layout.top + 1 {
    invariant every tile: Tile {
      tiles.has(tile) == (tile.level < level and layout.has(tile) and @shows(tile))
    }

    tiles.append(@tiles_at(layout, level))
  }

  tiles.sort_by_int(tile => @rank(tile))
  tiles
}

fn View.tiles_at(self, layout: Layout, level: Level) -> List<Tile> {
  require @level <= level <= layout.top
  claim every tile: Tile {
    result.has(tile) == (tile.level == level and layout.has(tile) and @shows(tile))
  }

  columns = @across().positions(level, layout.columns(level))
  rows = @down().positions(level, layout.rows(level))
  block(level, columns, rows)
}

fn block(level: Level, columns: Positions, rows: Positions) -> List<Tile> {
  claim every tile: Tile {
    result.has(tile) == (tile.level == level and columns.has(tile.column) and rows.has(tile.row))
  }

  var tiles = List<Tile>()
  for row in rows.first..rows.end {
    for column in columns.first..columns.end { tiles.push(Tile { level, column, row }) }
  }

  tiles
}

pub proof fn parent_is_visible_and_ranks_sooner(view: View, tile: Tile) {
  require view.shows(tile) and tile.level < 10
  claim view.shows(tile.parent()) and view.rank(tile.parent()) < view.rank(tile)
}

// Nothing on the screen is left to wait for spare time, and no tile of a level is wanted sooner
// than the one under the center. This is said in pixels, without the helpers above.
pub proof fn every_pixel_on_screen_is_visible(
  view: View,
  x: Coordinate,
  y: Coordinate,
  tile: Tile,
) {
  require 2 * (x - view.x).abs() < view.width << view.level
  require 2 * (y - view.y).abs() < view.height << view.level
  require tile.level >= view.level
  require tile.column == x >> (5 + tile.level) and tile.row == y >> (5 + tile.level)

  claim view.shows(tile)
  claim (view.distance_to(tile) == 0)
    == (tile.column == view.x >> (5 + tile.level) and tile.row == view.y >> (5 + tile.level))
}
