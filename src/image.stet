must not panic

import crc
import ./layout { Side }
import ./rectangle { Rectangle }

// A grayscale picture, row by row from the top left. 0 is black, and 255 is white.
pub data Image { width: Side, height: Side, pixels: List<u8> } where pixels.size == width * height

pub fn Image.at(self, x: Int, y: Int) -> u8 {
  require 0 <= x < @width and 0 <= y < @height

  @pixels[y * @width + x]
}

// Whether each pixel is the rounded mean of the four of `finer` that it covers. On an odd edge, the
// last column or row counts twice, so that the edge neither darkens nor disappears.
pub spec fn Image.is_half_of(self, finer: Image) -> Bool {
  @width == finer.width.ceil_div(2)
    and @height == finer.height.ceil_div(2)
    and every y in 0..@height {
      every x in 0..@width { @at(x, y) == finer.mean_of_four(x, y) }
    }
}

spec fn Image.mean_of_four(self, x: Int, y: Int) -> Int {
  sum = @nearest(2 * x, 2 * y)
    + @nearest(2 * x + 1, 2 * y)
    + @nearest(2 * x, 2 * y + 1)
    + @nearest(2 * x + 1, 2 * y + 1)
  (sum + 2) / 4
}

spec fn Image.nearest(self, x: Int, y: Int) -> Int {
  @at(x.clamp(0, @width - 1), y.clamp(0, @height - 1))
}

pub fn Image.halved(self) -> Image {
  claim result.is_half_of(self)

  width = @width.ceil_div(2)
  height = @height.ceil_div(2)
  var pixels = List<u8>()
  pixels.reserve(width * height)
  for y in 0..height {
    invariant pixels.size == y * width
    invariant every i, pixel in pixels { pixel == @mean_of_four(i % width, i / width) }

    (upper, lower) = (2 * y, min(2 * y + 1, @height - 1))
    for x in 0..width {
      (left, right) = (2 * x, min(2 * x + 1, @width - 1))
      sum = Int(@at(left, upper)) + @at(right, upper) + @at(left, lower) + @at(right, lower)
      pixels.push(u8((sum + 2) / 4))
    }
  }

  Image { width, height, pixels }
}

pub fn Image.cropped(self, left: Size, top: Size, width: Side, height: Side) -> Image {
  require left + width <= @width and top + height <= @height
  claim result.width == width and result.height == height
  claim every y in 0..height {
    every x in 0..width { result.at(x, y) == @at(left + x, top + y) }
  }

  pixels = List.filled_by(width * height, i => @at(left + i % width, top + i / width))
  Image { width, height, pixels }
}

// Whether that's the CRC-32 of just the rectangle's pixels, row by row.
pub spec fn Image.has_checksum(self, area: Rectangle, checksum: u32) -> Bool {
  checksum == crc.crc32_of(0, @pixels_in(area))
}

spec fn Image.pixels_in(self, area: Rectangle) -> [u8] {
  range_list(0, area.width * area.height).map(i => @pixel_of(area, i))
}

spec fn Image.pixel_of(self, area: Rectangle, i: Int) -> u8 {
  if area.width == 0 { return 0 }
  u8(@nearest(area.left + i % area.width, area.top + i / area.width))
}

pub fn Image.checksum_of(self, area: Rectangle) -> u32 {
  require area.left + area.width <= @width and area.top + area.height <= @height
  claim @has_checksum(area, result)

  spec all = @pixels_in(area)
  var checksum: u32 = 0
  for y in 0..area.height {
    invariant checksum == crc.crc32_of(0, all[..y * area.width])

    start = (area.top + y) * @width + area.left
    line = @pixels[start..start + area.width]
    prove all[..y * area.width] + line == all[..(y + 1) * area.width]
    proof crc.crc32_of_concatenation(0, all[..y * area.width], line)
    checksum = crc.crc32(checksum, line)
  }

  checksum
}
