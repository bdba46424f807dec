import ./handwriting { can_write }

expect scan(1, 200, 150) == scan(1, 200, 150)
expect scan(1, 200, 150) != scan(2, 200, 150)

test "a page can have any shape" {
  (width, height) = each((1, 1), (1, 32_768), (32_768, 1), (33, 65))
  image = scan(each(1, 65_535), width, height)
  expect image.width == width and image.height == height
}

test "the hand has every character that a page needs" {
  for text in column_names + months + men + women + surnames + townlands + priests + ["&"] {
    expect can_write(text)
  }

  for page in 1..=50 { expect can_write(heading(u16(page))) }
}

// The top of the page, as it would be with that text for its heading.
fn top_with(page: u16, text: Str) -> Image {
  var rng = random.new(page)
  var sheet = Sheet.blank(500, 360, edit rng)
  hand = Hand { size: 26, slant: F32(rng.between(25, 45)) / 100, shade: 35 }
  write(edit sheet, hand, vec2(120, 62), text, edit rng)
  sheet.image.cropped(0, 0, 460, 39)
}

test "a page has its own heading written at its top, and not its neighbor's" {
  page: u16 = each(1, 49, 50, 1000)
  top = scan(page, 500, 360).cropped(0, 0, 460, 39)
  expect top == top_with(page, heading(page)) and top != top_with(page, heading(page + 1))
}
