// The parts of a page that a reader wants to save, which is what spare time goes to.
must not panic

import ./layout { Layout, Tile }
import ./rectangle { Rectangle }

pub const max_rectangles = 8
const max_area = 16_777_216

pub data Clip { wants_rest: Bool, rectangles: List<Rectangle> }

// What a reading has until its first clip.
pub fn everything() -> Clip { Clip { wants_rest: true, rectangles: [] } }

pub fn Clip.is_good_for(self, layout: Layout) -> Bool {
  @rectangles.size <= max_rectangles
    and @rectangles.all(area => area.is_on(layout))
    and @rectangles.sum(area => area.width * area.height) <= max_area
}

pub spec fn Clip.calls_for(self, tile: Tile) -> Bool {
  @wants_rest or any area in @rectangles { area.touches(tile) }
}

// Whether `first` has to go ahead of `second` in spare time. A tile goes with the first rectangle
// that it touches, or else with the rest of the page.
pub spec fn Clip.puts_before(self, first: Tile, second: Tile) -> Bool {
  (one, other) = (@part_of(first), @part_of(second))
  one < other or (one == other and first.is_before(second))
}

pub spec fn Clip.part_of(self, tile: Tile) -> Int {
  @rectangles.find_where(area => area.touches(tile)) else @rectangles.size
}
