import random

fn noise(width: Int, height: Int) -> Image {
  var rng = random.new(1)
  Image { width, height, pixels: rng.bytes(width * height) }
}

// Lays a level's tiles side by side, going only by the sizes that they have.
fn reassembled(pyramid: Pyramid, level: Int) -> List<u8> {
  var pixels = List<u8>()
  for row in 0..pyramid.layout.rows(level) {
    tiles = List.filled_by(pyramid.layout.columns(level), column => pyramid.cut(Tile {
      level,
      column,
      row,
    }))

    for y in 0..tiles[0].height {
      for tile in tiles {
        pixels.extend(tile.pixels[y * tile.width..(y + 1) * tile.width])
      }
    }
  }

  pixels
}

test "the finest tiles make up the scan, and each level above is half of the one below" {
  var image = noise(each(1, 31, 32, 33, 64, 65, 129), each(1, 32, 33, 97))
  pyramid = Pyramid(image)
  for level in 0..=pyramid.layout.top {
    expect reassembled(pyramid, level) == image.pixels
    image = image.halved()
  }
}
