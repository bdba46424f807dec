// How a page is divided into levels and tiles. Level 0 is the scan itself, each level above it has
// half the width and height, and the top level fits in one tile.
must not panic

// A tile has a byte for each pixel, so this is the largest power of two that fits in a datagram.
pub const tile_side = 32
pub const max_side = 32_768

pub type Side = Int where 1 <= it <= max_side
pub type Level = Int where 0 <= it <= 10
pub type Position = Int where 0 <= it < max_side / tile_side
pub type Count = Int where 1 <= it <= max_side / tile_side

pub data Tile { level: Level, column: Position, row: Position }

// The tile of the next coarser level that lies beneath this one.
pub fn Tile.parent(self) -> Tile {
  require @level < 10

  Tile { level: @level + 1, column: @column / 2, row: @row / 2 }
}

// How many pixels of the scan lie along one pixel of this level.
pub fn scale(level: Level) -> Int { 1 << level }

// How many pixels of the scan lie along one whole tile of this level.
pub fn span(level: Level) -> Int { tile_side * scale(level) }

pub type Layout { pub readonly width: Side, pub readonly height: Side, pub readonly top: Level }
  claim @width <= span(@top) and @height <= span(@top)

pub fn Layout.new(width: Side, height: Side) -> Layout {
  claim result.width == width and result.height == height

  var top: Level = 0
  while span(top) < max(width, height) { top += 1 }
  Layout { width, height, top }
}

pub fn Layout.columns(self, level: Level) -> Count { @width.ceil_div(span(level)) }
pub fn Layout.rows(self, level: Level) -> Count { @height.ceil_div(span(level)) }

pub fn Layout.has(self, tile: Tile) -> Bool {
  tile.level <= @top and tile.column < @columns(tile.level) and tile.row < @rows(tile.level)
}

// A tile on the right or bottom edge is cut short.
pub fn Layout.pixels_in(self, tile: Tile) -> Int {
  require @has(tile)
  claim 1 <= result <= tile_side * tile_side

  width = @width.ceil_div(scale(tile.level)) - tile.column * tile_side
  height = @height.ceil_div(scale(tile.level)) - tile.row * tile_side
  min(width, tile_side) * min(height, tile_side)
}

// The order of a whole page: level by level from the top, and within a level row by row.
pub fn Tile.is_before(self, other: Tile) -> Bool {
  if @level != other.level { return @level > other.level }
  if @row != other.row { @row < other.row } else { @column < other.column }
}

pub fn Layout.first(self) -> Tile {
  claim @has(result)
  claim every other: Tile {
    if @has(other) { not other.is_before(result) }
  }

  Tile { level: @top, column: 0, row: 0 }
}

pub proof fn parent_is_on_the_page(layout: Layout, tile: Tile) {
  require layout.has(tile) and tile.level < layout.top
  claim layout.has(tile.parent())
}
