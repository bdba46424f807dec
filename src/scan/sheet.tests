test "a line inks the pixels under it, and may run off the sheet" {
  var rng = random.new(1)
  blank = Sheet.blank(100, 72, edit rng)
  var sheet = copy blank
  sheet.line(Pen { radius: 10, shade: 40 }, vec2(-500, 300), vec2(5000, 300))
  for y in 0..72 {
    for x in 0..100 {
      expect sheet.image.at(x, y) == if y is 29 | 30 { 40 } else { blank.image.at(x, y) }
    }
  }
}
