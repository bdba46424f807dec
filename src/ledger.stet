// What has become of each tile of a page, for one reader.
must not panic

import ./layout { Layout, Tile }

pub type Status =
  | unsent
  | in_flight
  | lost
  | in_flight_again
  | acknowledged_once  // It had been taken for lost, so another copy may still arrive.
  | acknowledged

// The statuses are by level, row and column. The lists grow as tiles are sent, so that a new ledger
// is cheap however large its page is.
pub type Ledger { pub readonly layout: Layout, statuses: List<List<List<Status>>> }
  claim @statuses.size == @layout.top + 1

pub fn Ledger.new(layout: Layout) -> Ledger {
  claim result.layout == layout
  claim every tile: Tile {
    if layout.has(tile) { result.status(tile) is :unsent }
  }

  Ledger { layout, statuses: List.filled(layout.top + 1, List<List<Status>>()) }
}

pub fn Ledger.status(self, tile: Tile) -> Status {
  require @layout.has(tile)

  row = @statuses[tile.level].get(tile.row) else return :unsent
  row.get(tile.column) else :unsent
}

pub fn Ledger.set(edit self, tile: Tile, status: Status) {
  require @layout.has(tile)
  claim @layout == old @layout
  claim every other: Tile {
    if @layout.has(other) {
      @status(other) == if other == tile { status } else { (old self).status(other) }
    }
  }

  edit rows = @statuses[tile.level]
  rows.grow_to(@layout.rows(tile.level), [])
  rows[tile.row].grow_to(@layout.columns(tile.level), :unsent)
  rows[tile.row][tile.column] = status
}

// Whether the tile has never been sent, or was lost.
pub fn Ledger.is_owed(self, tile: Tile) -> Bool {
  @layout.has(tile) and @status(tile) is :unsent | :lost
}

// Whether the tile is worth sending when it's out of sight, if the clip calls for it. Saving takes
// the finest tiles. A coarser one has to be sent once, since they can't go before it, but after
// that it can stay lost.
pub fn Ledger.is_needed_to_save(self, tile: Tile) -> Bool {
  @is_owed(tile) and (tile.level == 0 or @status(tile) is :unsent)
}

pub fn Ledger.was_sent(self, tile: Tile) -> Bool {
  @layout.has(tile) and @status(tile) is not :unsent
}

// Whether the coarser tile beneath this one has been sent, if there is one.
pub spec fn Ledger.is_supported(self, tile: Tile) -> Bool {
  tile.level >= @layout.top or @was_sent(tile.parent())
}

pub fn Ledger.is_in_flight(self, tile: Tile) -> Bool {
  @layout.has(tile) and @status(tile) is :in_flight | :in_flight_again
}

pub fn Ledger.is_in_flight_again(self, tile: Tile) -> Bool {
  @layout.has(tile) and @status(tile) is :in_flight_again
}

// Whether an acknowledgment of the tile could be of a copy that has just arrived.
pub fn Ledger.may_be_on_its_way(self, tile: Tile) -> Bool {
  @was_sent(tile) and @status(tile) is not :acknowledged
}

pub spec fn Ledger.is_acknowledged(self, tile: Tile) -> Bool {
  @layout.has(tile) and @status(tile) is :acknowledged_once | :acknowledged
}
