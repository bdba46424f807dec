fn sample() -> Image {
  Image { width: 3, height: 3, pixels: [0, 1, 10, 2, 3, 21, 100, 200, 255] }
}

expect sample().halved() == Image { width: 2, height: 2, pixels: [2, 16, 150, 255] }
expect sample().cropped(1, 1, 2, 1) == Image { width: 2, height: 1, pixels: [3, 21] }

expect sample().checksum_of(Rectangle { left: 1, top: 1, width: 2, height: 2 })
  == crc.crc32(0, [3, 21, 200, 255])
