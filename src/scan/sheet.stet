// A sheet of old paper to draw on. Whatever its size in pixels, it's 1000 by 720 units.
import random
import shading { Vec2, noise, smoothstep, vec2 }
import ../image { Image }
import ../layout { Side }

const size: Vec2 = vec2(1000, 720)

// `radius` is in the sheet's units, and `shade` is the gray of the ink, from 0 to 255.
pub data Pen { radius: F32, shade: F32 }

pub data Sheet { image: Image }

pub fn Sheet.blank(width: Side, height: Side, edit rng: random.Rng) -> Sheet {
  paper = Paper { width, height, stains: vec2(F32(rng.below(100)), F32(rng.below(100))) }
  var pixels = paper.tones()
  for y in 0..height {
    grain = rng.bytes(width)
    for x, edit pixel in pixels[y * width..(y + 1) * width] { pixel += grain[x] % 16 }
  }

  Sheet { image: Image { width, height, pixels } }
}

data Paper { width: Side, height: Side, stains: Vec2 }

// The tone is costly and changes slowly, so it's only worked out every few pixels. A page with a
// side over this long has one tone for each small block, as it always has. Smaller pages would need
// blocks of under 4 pixels, and so too many tones, and are blended between samples instead.
const max_blended_side = 6000

// These are along the page's longer side. A block is about half a unit, and a step about 4 units.
const blocks_per_side = 2000
const steps_per_side = 250
const max_step = 4  // In pixels.

fn Paper.tones(self) -> List<u8> {
  side = max(@width, @height)
  if side > max_blended_side {
    @in_blocks(side.ceil_div(blocks_per_side))
  } else {
    @blended(min(side.ceil_div(steps_per_side), max_step))
  }
}

fn Paper.tone(self, x: Int, y: Int) -> u8 {
  at = vec2(F32(x) / F32(@width), F32(y) / F32(@height)).times(size)
  u8(paper_tone(at, @stains).to_int_clamped(0, 240))
}

fn Paper.in_blocks(self, block: Side) -> List<u8> {
  var pixels = List<u8>(), tones = List<u8>()
  pixels.reserve(@width * @height)
  for y in 0..@height {
    if y % block == 0 {
      tones.clear()
      for x in 0..@width by block { tones.grow_by(min(block, @width - x), @tone(x, y)) }
    }

    pixels.extend(tones)
  }

  pixels
}

fn Paper.blended(self, step: Side) -> List<u8> {
  var pixels = List<u8>(), above = @blended_row(0, step)
  pixels.reserve(@width * @height)
  for top in 0..@height by step {
    below = @blended_row(top + step, step)
    for down in 0..min(step, @height - top) {
      part = F32(down) / F32(step)
      for x, tone in above {
        pixels.push(u8((shading.mix(tone, below[x], part) + 0.5).to_int_clamped(0, 240)))
      }
    }

    above = below
  }

  pixels
}

fn Paper.blended_row(self, y: Int, step: Side) -> List<F32> {
  var tones = List<F32>(), left = F32(@tone(0, y))
  for x in 0..@width by step {
    right = F32(@tone(x + step, y))
    for across in 0..min(step, @width - x) {
      tones.push(shading.mix(left, right, F32(across) / F32(step)))
    }

    left = right
  }

  tones
}

// The paper is mottled, has damp stains, and darkens toward its edges.
fn paper_tone(at: Vec2, stains: Vec2) -> F32 {
  mottling = noise(at.scale(0.08) + stains)
  damp = 0.7 * noise(at.scale(0.006) + stains) + 0.25 * noise(at.scale(0.021)) + 0.05 * mottling
  to_edge = min(min(at.x, size.x - at.x), min(at.y, size.y - at.y))
  wear = 1 - smoothstep(0, 22, to_edge - 8 * mottling)
  222 - 7 * mottling - 20 * damp - 16 * smoothstep(0.66, 0.69, damp) - 50 * wear * wear
}

// Draws a straight line with round ends. Any part that's off the sheet is left out.
pub fn Sheet.line(edit self, pen: Pen, from: Vec2, to: Vec2) {
  (mark, area) = @mark_for(pen, from, to)

  // On a narrow page most lines are tall and thin, and it's twice as fast to go down them.
  if area.bottom - area.top > 4 * (area.right - area.left) {
    @draw_by_columns(mark, area)
  } else {
    @draw_by_rows(mark, area)
  }
}

// The pixels that a mark may darken, up to but not including `right` and `bottom`.
data Area { left: Int, right: Int, top: Int, bottom: Int }

inline fn Sheet.mark_for(self, pen: Pen, from: Vec2, to: Vec2) -> (Mark, Area) {
  scale = vec2(F32(@image.width), F32(@image.height)).over(size)
  (start, end) = (from.times(scale), to.times(scale))
  reach = pen.radius * min(scale.x, scale.y) + 0.5
  (left, right) = pixels_within(reach, start.x, end.x, @image.width)
  (top, bottom) = pixels_within(reach, start.y, end.y, @image.height)
  (Mark { start, along: end - start, reach, shade: pen.shade }, Area { left, right, top, bottom })
}

// The first and the end of the columns or rows whose centers are within reach of that stretch.
inline fn pixels_within(reach: F32, one: F32, other: F32, side: Side) -> (Int, Int) {
  (low, high) = (min(one, other) - reach, max(one, other) + reach)
  ((low + 0.5).to_int_clamped(0, side), (high + 0.5).to_int_clamped(0, side))
}

inline fn Sheet.draw_by_rows(edit self, mark: Mark, area: Area) {
  for y in area.top..area.bottom {
    for x in area.left..area.right { @darken(x, y, mark.ink_at(F32(x), F32(y))) }
  }
}

// The inks are worked out eight at a time, which the processor can do together.
inline fn Sheet.draw_by_columns(edit self, mark: Mark, area: Area) {
  for x in area.left..area.right {
    for first in area.top..area.bottom by 8 {
      var inks = [F32(0); 8]
      for i in 0..8 { inks[i] = mark.ink_at(F32(x), F32(first) + F32(i)) }
      for y in first..min(first + 8, area.bottom) { @darken(x, y, inks[y - first]) }
    }
  }
}

inline fn Sheet.darken(edit self, x: Int, y: Int, ink: F32) {
  at = y * @image.width + x
  @image.pixels[at] = min(@image.pixels[at], u8(ink.to_int_clamped(0, 255)))
}

// A line, in pixels.
data Mark { start: Vec2, along: Vec2, reach: F32, shade: F32 }

inline fn Mark.ink_at(self, x: F32, y: F32) -> F32 {
  offset = vec2(x + 0.5, y + 0.5) - @start
  nearest = @along.scale(shading.saturate(offset.dot(@along) / max(@along.length_squared(), 1e-6)))
  coverage = shading.saturate(@reach - (offset - nearest).length())
  shading.mix(255, @shade, coverage)
}
