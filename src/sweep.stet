// How far spare time has got through the tiles that touch one rectangle.
must not panic

import ./layout { Layout, Tile, parent_is_on_the_page }
import ./ledger { Ledger }
import ./rectangle { Rectangle, parent_touches_it_too }

pub type Sweep {
  pub readonly layout: Layout,
  pub readonly area: Rectangle,
  pub readonly place: Tile?,  // It's none once it has reached the end.
}
  claim @area.is_on(@layout)
  claim if @place is some(place) { @layout.has(place) and @area.touches(place) }

pub fn Sweep.new(layout: Layout, area: Rectangle) -> Sweep {
  require area.is_on(layout)
  claim result.layout == layout and result.area == area and result.place == layout.first()

  Sweep { layout, area, place: layout.first() }
}

// Whether none of its tiles that are needed is behind it.
pub spec fn Sweep.misses_nothing(self, ledger: Ledger) -> Bool {
  @layout == ledger.layout and every tile: Tile {
    if @area.touches(tile) and ledger.is_needed_to_save(tile) {
      @place is some(place) and not tile.is_before(place)
    }
  }
}

// Moves on to the first of its tiles that's needed, and returns that.
pub fn Sweep.first_needed(edit self, ledger: Ledger) -> Tile? {
  proved require @misses_nothing(ledger)
  claim @area == old @area and @misses_nothing(ledger) and result == @place
  claim if result is some(tile) { ledger.is_needed_to_save(tile) and ledger.is_supported(tile) }

  while @place is some(tile) {
    if ledger.is_needed_to_save(tile) {
      prove ledger.is_supported(tile) by {
        if tile.level < @layout.top {
          parent_is_on_the_page(@layout, tile)
          parent_touches_it_too(@area, tile)
        }
      }

      return tile
    }

    @place = @area.after(tile, @layout)
  }

  none
}

// Goes back to the tile, if it's one that has been passed.
pub fn Sweep.go_back_to(edit self, tile: Tile) {
  require @layout.has(tile)

  if @area.touches(tile) and @place?.is_before(tile) != true { @place = tile }
}
