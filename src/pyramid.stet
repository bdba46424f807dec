// A scan and its successively smaller versions, from which tiles are cut.
must not panic

import ./image { Image }
import ./layout { Layout, Tile, scale, tile_side }

pub type Pyramid { pub readonly layout: Layout, pub readonly levels: List<Image> }
  claim @levels.size == @layout.top + 1
  claim every level, image in @levels {
    image.width == @layout.width.ceil_div(scale(level))
      and image.height == @layout.height.ceil_div(scale(level))
  }
  claim every level in 1..@levels.size { @levels[level].is_half_of(@levels[level - 1]) }

pub fn Pyramid.new(take scan: Image) -> Pyramid {
  claim result.layout.width == scan.width and result.layout.height == scan.height
  claim result.levels[0] == scan

  layout = Layout(scan.width, scan.height)
  var levels: List<Image> = [scan]
  for level in 0..layout.top { levels.push(levels[level].halved()) }
  Pyramid { layout, levels }
}

// Whether the picture is just that tile's part of its level. A tile on the right or bottom edge is
// cut short, and not padded.
pub spec fn Pyramid.has_at(self, tile: Tile, picture: Image) -> Bool {
  if not @layout.has(tile) { return false }
  (level, left, top) = (@levels[tile.level], tile.column * 32, tile.row * 32)
  left + picture.width == min(left + 32, level.width)
    and top + picture.height == min(top + 32, level.height)
    and every y in 0..picture.height {
      every x in 0..picture.width { picture.at(x, y) == level.at(left + x, top + y) }
    }
}

pub fn Pyramid.cut(self, tile: Tile) -> Image {
  require @layout.has(tile)
  claim @has_at(tile, result)

  image = @levels[tile.level]
  (left, top) = (tile.column * tile_side, tile.row * tile_side)
  image.cropped(left, top, min(tile_side, image.width - left), min(tile_side, image.height - top))
}

// Every pixel of the scan is in one of the finest tiles, at the place where a reader looks for it.
pub proof fn no_pixel_is_lost(scan: Image, x: Int, y: Int, tile: Tile) {
  require 0 <= x < scan.width and 0 <= y < scan.height
  require tile.level == 0 and tile.column == x / 32 and tile.row == y / 32

  claim Pyramid(scan).layout.has(tile)
  claim Pyramid(scan).cut(tile).at(x % 32, y % 32) == scan.at(x, y)
}

// Each of the finest tiles ends where the next one begins, or else where the scan ends.
pub proof fn no_pixel_is_added(scan: Image, tile: Tile) {
  require tile.level == 0 and Pyramid(scan).layout.has(tile)

  claim tile.column * 32 + Pyramid(scan).cut(tile).width == min((tile.column + 1) * 32, scan.width)
  claim tile.row * 32 + Pyramid(scan).cut(tile).height == min((tile.row + 1) * 32, scan.height)
}
