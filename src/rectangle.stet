// A part of the scan, and the tiles that touch it.
must not panic

import ./layout { Layout, Level, Tile, span }

pub type Pixels = Int where 0 <= it <= 65_535

// It's in the scan's pixels.
pub data Rectangle { left: Pixels, top: Pixels, width: Pixels, height: Pixels }

pub fn whole_page(layout: Layout) -> Rectangle {
  claim result.is_on(layout)
  claim every tile: Tile {
    if layout.has(tile) { result.touches(tile) }
  }

  Rectangle { left: 0, top: 0, width: layout.width, height: layout.height }
}

// Whether it has any pixels, and all of them are on the page.
pub fn Rectangle.is_on(self, layout: Layout) -> Bool {
  0 < @width <= layout.width - @left and 0 < @height <= layout.height - @top
}

pub fn Rectangle.touches(self, tile: Tile) -> Bool {
  (first, last) = (@first_corner(tile.level), @last_corner(tile.level))
  first.column <= tile.column <= last.column and first.row <= tile.row <= last.row
}

data Corner { column: Int, row: Int }

fn Rectangle.first_corner(self, level: Level) -> Corner {
  Corner { column: @left / span(level), row: @top / span(level) }
}

fn Rectangle.last_corner(self, level: Level) -> Corner {
  Corner { column: (@left + @width - 1) / span(level), row: (@top + @height - 1) / span(level) }
}

// Returns the next tile that touches it, in the order of `is_before`, or none after the last.
pub fn Rectangle.after(self, tile: Tile, layout: Layout) -> Tile? {
  require @is_on(layout) and layout.has(tile) and @touches(tile)
  claim if result is some(next) { layout.has(next) and @touches(next) and tile.is_before(next) }
  claim every other: Tile {
    if @touches(other) and tile.is_before(other) {
      result is some(next) and not other.is_before(next)
    }
  }

  last = @last_corner(tile.level)
  if tile.column < last.column { return Tile { ..tile, column: tile.column + 1 } }
  if tile.row < last.row {
    return Tile { ..tile, column: @first_corner(tile.level).column, row: tile.row + 1 }
  }

  if tile.level == 0 { return none }
  Corner { column, row } = @first_corner(tile.level - 1)
  Tile { level: tile.level - 1, column, row }
}

// A tile touches a rectangle just when it covers one of its pixels, which is said here without the
// helpers above.
pub proof fn a_pixels_tiles_touch_it(area: Rectangle, x: Int, y: Int, tile: Tile) {
  require area.left <= x < area.left + area.width and area.top <= y < area.top + area.height
  require tile.column == x >> (5 + tile.level) and tile.row == y >> (5 + tile.level)

  claim area.touches(tile)
}

pub proof fn no_other_tile_touches_it(area: Rectangle, tile: Tile) {
  require area.width > 0 and area.height > 0 and area.touches(tile)

  claim tile.column << (5 + tile.level) < area.left + area.width
  claim tile.row << (5 + tile.level) < area.top + area.height
  claim area.left < (tile.column + 1) << (5 + tile.level)
  claim area.top < (tile.row + 1) << (5 + tile.level)
}

pub proof fn parent_touches_it_too(area: Rectangle, tile: Tile) {
  require area.touches(tile) and tile.level < 10
  claim area.touches(tile.parent())
}
