import ./handwriting { can_write }

expect scan(1, 200, 150) == scan(1, 200, 150)
expect scan(1, 200, 150) != scan(2, 200, 150)

test "a page can have any shape" {
  (width, height) = each((1, 1), (1, 32_768), (32_768, 1), (33, 65))
  image = scan(each(1, 65_535), width, height)
  expect image.width == width and image.height == height
}

test "the hand has every character that a page needs" {
  for text in headings + months + men + women + surnames + townlands + priests + [title(1), "&"] {
    expect can_write(text)
  }
}
