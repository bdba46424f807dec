// A sheet of old paper to draw on. Whatever its size in pixels, it's 1000 by 720 units.
import random
import shading { Vec2, noise, smoothstep, vec2 }
import ../image { Image }
import ../layout { Side }

const size: Vec2 = vec2(1000, 720)

// `radius` is in the sheet's units, and `shade` is the gray of the ink, from 0 to 255.
pub data Pen { radius: F32, shade: F32 }

pub data Sheet { image: Image }

pub fn Sheet.blank(width: Side, height: Side, edit rng: random.Rng) -> Sheet {
  stains = vec2(F32(rng.below(100)), F32(rng.below(100)))

  // The tone changes slowly, so it's worked out once for each block of about half a unit.
  block = max(width, height).ceil_div(2000)
  var pixels = List<u8>(), tones = List<u8>()
  pixels.reserve(width * height)
  for y in 0..height {
    if y % block == 0 {
      tones.clear()
      for x in 0..width by block {
        at = vec2(F32(x) / F32(width), F32(y) / F32(height)).times(size)
        tones.grow_by(min(block, width - x), u8(paper_tone(at, stains).to_int_clamped(0, 240)))
      }
    }

    grain = rng.bytes(width)
    for x, tone in tones { pixels.push(tone + grain[x] % 16) }
  }

  Sheet { image: Image { width, height, pixels } }
}

// The paper is mottled, has damp stains, and darkens toward its edges.
fn paper_tone(at: Vec2, stains: Vec2) -> F32 {
  mottling = noise(at.scale(0.08) + stains)
  damp = 0.7 * noise(at.scale(0.006) + stains) + 0.25 * noise(at.scale(0.021)) + 0.05 * mottling
  to_edge = min(min(at.x, size.x - at.x), min(at.y, size.y - at.y))
  wear = 1 - smoothstep(0, 22, to_edge - 8 * mottling)
  222 - 7 * mottling - 20 * damp - 16 * smoothstep(0.66, 0.69, damp) - 50 * wear * wear
}

// Draws a straight line with round ends. Any part that's off the sheet is left out.
pub fn Sheet.line(edit self, pen: Pen, from: Vec2, to: Vec2) {
  (width, height) = (@image.width, @image.height)
  scale = vec2(F32(width), F32(height)).over(size)
  (start, end) = (from.times(scale), to.times(scale))
  along = end - start
  reach = pen.radius * min(scale.x, scale.y) + 0.5
  (low, high) = (start.min(end) - vec2(reach, reach), start.max(end) + vec2(reach, reach))
  for y in low.y.to_int_clamped(0, height)..high.y.ceil().to_int_clamped(0, height) {
    for x in low.x.to_int_clamped(0, width)..high.x.ceil().to_int_clamped(0, width) {
      offset = vec2(F32(x) + 0.5, F32(y) + 0.5) - start
      nearest = along.scale(shading.saturate(offset.dot(along) / max(along.length_squared(), 1e-6)))
      coverage = shading.saturate(reach - (offset - nearest).length())
      ink = u8(shading.mix(255, pen.shade, coverage).to_int_clamped(0, 255))
      at = y * width + x
      @image.pixels[at] = min(@image.pixels[at], ink)
    }
  }
}
