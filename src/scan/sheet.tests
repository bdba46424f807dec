test "a line inks the pixels under it, and may run off the sheet" {
  var rng = random.new(1)
  blank = Sheet.blank(100, 72, edit rng)
  var sheet = copy blank
  sheet.line(Pen { radius: 10, shade: 40 }, vec2(-500, 300), vec2(5000, 300))
  for y in 0..72 {
    for x in 0..100 {
      expect sheet.image.at(x, y) == if y is 29 | 30 { 40 } else { blank.image.at(x, y) }
    }
  }
}

type SmallSide = Int where 1 <= it <= 200
type Units = Int where -100 <= it <= 1100
type Tenths = Int where 1 <= it <= 50

test "a line of any slope leaves out no pixel that it would darken" (
  width: SmallSide,
  height: SmallSide,
  from: (Units, Units),
  to: (Units, Units),
  radius: Tenths,
) {
  var rng = random.new(1)
  blank = Sheet.blank(width, height, edit rng)
  var sheet = copy blank, plain = copy blank
  pen = Pen { radius: F32(radius) / 10, shade: 35 }
  (one, other) = (vec2(F32(from.0), F32(from.1)), vec2(F32(to.0), F32(to.1)))
  sheet.line(pen, one, other)

  scale = vec2(F32(width), F32(height)).over(size)
  (start, reach) = (one.times(scale), pen.radius * min(scale.x, scale.y) + 0.5)
  mark = Mark { start, along: other.times(scale) - start, reach, shade: 35 }
  for y in 0..height {
    for x in 0..width { plain.darken(x, y, mark.ink_at(F32(x), F32(y))) }
  }

  expect sheet == plain
}

test "blended paper is within a shade of the exact tone, on average" {
  (width, height, step) = each((250, 180, 1), (251, 181, 2), (501, 361, 3), (751, 542, 4))
  paper = Paper { width, height, stains: vec2(3, 70) }
  pixels = paper.blended(step)
  var errors = 0
  for i, pixel in pixels {
    errors += (Int(pixel) - paper.tone(i % width, i / width)).abs()
  }

  expect pixels.size == width * height and errors <= if step == 1 { 0 } else { pixels.size }
}
