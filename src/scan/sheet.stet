// A sheet of old paper to draw on. Whatever its size in pixels, it's 1000 by 720 units.
import random
import shading { Vec2, noise, smoothstep, vec2 }
import ../image { Image }
import ../layout { Side }

const size: Vec2 = vec2(1000, 720)

// `radius` is in the sheet's units, and `shade` is the gray of the ink, from 0 to 255.
pub data Pen { radius: F32, shade: F32 }

pub data Sheet { image: Image }

// The tone is costly and changes slowly, so it's only worked out every few pixels. On a large page
// that's once for each block of about half a unit. Where such blocks would be under this many
// pixels a side, it's every 4 units or this many pixels, whichever is less, and is blended in
// between.
const max_blended_step = 4

pub fn Sheet.blank(width: Side, height: Side, edit rng: random.Rng) -> Sheet {
  paper = Paper { width, height, stains: vec2(F32(rng.below(100)), F32(rng.below(100))) }
  block = max(width, height).ceil_div(2000)
  var pixels = if block >= max_blended_step {
    paper.in_blocks(block)
  } else {
    paper.blended(min(max(width, height).ceil_div(250), max_blended_step))
  }

  for y in 0..height {
    grain = rng.bytes(width)
    for x, edit pixel in pixels[y * width..(y + 1) * width] { pixel += grain[x] % 16 }
  }

  Sheet { image: Image { width, height, pixels } }
}

data Paper { width: Side, height: Side, stains: Vec2 }

fn Paper.tone(self, x: Int, y: Int) -> u8 {
  at = vec2(F32(x) / F32(@width), F32(y) / F32(@height)).times(size)
  u8(paper_tone(at, @stains).to_int_clamped(0, 240))
}

fn Paper.in_blocks(self, block: Side) -> List<u8> {
  var pixels = List<u8>(), tones = List<u8>()
  pixels.reserve(@width * @height)
  for y in 0..@height {
    if y % block == 0 {
      tones.clear()
      for x in 0..@width by block { tones.grow_by(min(block, @width - x), @tone(x, y)) }
    }

    pixels.extend(tones)
  }

  pixels
}

fn Paper.blended(self, step: Side) -> List<u8> {
  var pixels = List<u8>(), above = @blended_row(0, step)
  pixels.reserve(@width * @height)
  for top in 0..@height by step {
    below = @blended_row(top + step, step)
    for down in 0..min(step, @height - top) {
      part = F32(down) / F32(step)
      for x, tone in above {
        pixels.push(u8((shading.mix(tone, below[x], part) + 0.5).to_int_clamped(0, 240)))
      }
    }

    above = below
  }

  pixels
}

fn Paper.blended_row(self, y: Int, step: Side) -> List<F32> {
  var tones = List<F32>(), left = F32(@tone(0, y))
  for x in 0..@width by step {
    right = F32(@tone(x + step, y))
    for across in 0..min(step, @width - x) {
      tones.push(shading.mix(left, right, F32(across) / F32(step)))
    }

    left = right
  }

  tones
}

// The paper is mottled, has damp stains, and darkens toward its edges.
fn paper_tone(at: Vec2, stains: Vec2) -> F32 {
  mottling = noise(at.scale(0.08) + stains)
  damp = 0.7 * noise(at.scale(0.006) + stains) + 0.25 * noise(at.scale(0.021)) + 0.05 * mottling
  to_edge = min(min(at.x, size.x - at.x), min(at.y, size.y - at.y))
  wear = 1 - smoothstep(0, 22, to_edge - 8 * mottling)
  222 - 7 * mottling - 20 * damp - 16 * smoothstep(0.66, 0.69, damp) - 50 * wear * wear
}

// Draws a straight line with round ends. Any part that's off the sheet is left out.
pub fn Sheet.line(edit self, pen: Pen, from: Vec2, to: Vec2) {
  (width, height) = (@image.width, @image.height)
  scale = vec2(F32(width), F32(height)).over(size)
  (start, end) = (from.times(scale), to.times(scale))
  reach = pen.radius * min(scale.x, scale.y) + 0.5
  mark = Mark { start, along: end - start, reach, shade: pen.shade }
  (left, right) = pixels_within(reach, start.x, end.x, width)
  (top, bottom) = pixels_within(reach, start.y, end.y, height)

  // On a narrow page most lines are tall and thin, and it's twice as fast to go down in eights.
  if bottom - top > 4 * (right - left) {
    for x in left..right {
      for first in top..bottom by 8 {
        var inks = [F32(0); 8]
        for i in 0..8 { inks[i] = mark.ink_at(F32(x), F32(first) + F32(i)) }
        for y in first..min(first + 8, bottom) { @darken(x, y, inks[y - first]) }
      }
    }
  } else {
    for y in top..bottom {
      for x in left..right { @darken(x, y, mark.ink_at(F32(x), F32(y))) }
    }
  }
}

// The first and the end of the columns or rows whose centers are within reach of that stretch.
inline fn pixels_within(reach: F32, one: F32, other: F32, side: Side) -> (Int, Int) {
  (low, high) = (min(one, other) - reach, max(one, other) + reach)
  ((low + 0.5).to_int_clamped(0, side), (high + 0.5).to_int_clamped(0, side))
}

inline fn Sheet.darken(edit self, x: Int, y: Int, ink: F32) {
  at = y * @image.width + x
  @image.pixels[at] = min(@image.pixels[at], u8(ink.to_int_clamped(0, 255)))
}

// A line, in pixels.
data Mark { start: Vec2, along: Vec2, reach: F32, shade: F32 }

inline fn Mark.ink_at(self, x: F32, y: F32) -> F32 {
  offset = vec2(x + 0.5, y + 0.5) - @start
  nearest = @along.scale(shading.saturate(offset.dot(@along) / max(@along.length_squared(), 1e-6)))
  coverage = shading.saturate(@reach - (offset - nearest).length())
  shading.mix(255, @shade, coverage)
}
