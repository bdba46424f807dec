// Decides which tile a reader is sent next. It knows nothing of time or of the network.
must not panic

import ./layout { Layout, Tile, parent_is_on_the_page }
import ./ledger { Ledger }
import ./view { View, parent_is_visible_and_ranks_sooner }

pub type Schedule {
  pub readonly ledger: Ledger,
  pub readonly view: View,
  visible: List<Tile>,
  visible_done: Size = 0,  // How many of `visible`, from the first, are known not to be owed.
  sent: ProofOnly<List<Tile>> = proof_only([]),  // Every tile that `next` has returned, in order.
}
  // Detail is never sent before the coarser tile beneath it has been sent.
  claim every i, tile in @sent {
    if tile.level < @ledger.layout.top { @sent[..i].has(tile.parent()) }
  }
  claim every tile: Tile { @ledger.was_sent(tile) == @sent.has(tile) }
  claim @view.is_listed_by(@visible, @ledger.layout)
  claim @visible_done <= @visible.size
  claim every i in 0..@visible_done { not @ledger.is_owed(@visible[i]) }

pub fn Schedule.new(layout: Layout, view: View) -> Schedule {
  claim result.ledger.layout == layout and result.view == view and result.sent.is_empty()

  Schedule { ledger: Ledger(layout), view, visible: view.tiles(layout) }
}

pub fn Schedule.look_at(edit self, view: View) {
  claim @view == view and @ledger == old @ledger and @sent == old @sent

  if view == @view { return }
  @view = view
  @visible = view.tiles(@ledger.layout)
  @visible_done = 0
}

// Returns the tile to send now, which then counts as in flight.
pub fn Schedule.next(edit self) -> Tile? {
  claim @view == old @view and @ledger.layout == old @ledger.layout
  claim @sent == if result is some(tile) { old @sent + [tile] } else { old @sent }

  // No tile is sent while it's in flight, or once it's been acknowledged.
  claim if result is some(tile) { (old @ledger).is_owed(tile) and not @ledger.is_owed(tile) }

  // While a visible tile is owed, a visible tile is sent. None that's owed is coarser than the one
  // that's sent, or as coarse and nearer the center.
  claim every owed: Tile {
    if @view.shows(owed) and (old @ledger).is_owed(owed) {
      result is some(tile)
        and @view.shows(tile)
        and tile.level >= owed.level
        and (tile.level > owed.level or @view.distance_to(tile) <= @view.distance_to(owed))
    }
  }

  tile = try @first_visible()
  @ledger.set(tile, :in_flight)
  @sent = proof_only(@sent + [tile])
  tile
}

fn Schedule.first_visible(edit self) -> Tile? {
  claim @view == old @view and @ledger == old @ledger and @sent == old @sent
  claim if result is some(tile) {
    @view.shows(tile) and @ledger.is_owed(tile) and @is_supported(tile)
  }

  claim every owed: Tile {
    if @view.shows(owed) and @ledger.is_owed(owed) {
      result is some(tile) and @view.rank(tile) <= @view.rank(owed)
    }
  }

  while @visible.get(@visible_done) is some(tile) {
    if @ledger.is_owed(tile) {
      prove if tile.level < @ledger.layout.top { @ledger.was_sent(tile.parent()) } by {
        parent_is_on_the_page(@ledger.layout, tile)
        parent_is_visible_and_ranks_sooner(@view, tile)
      }

      return tile
    }

    @visible_done += 1
  }

  none
}

spec fn Schedule.is_supported(self, tile: Tile) -> Bool {
  tile.level >= @ledger.layout.top or @ledger.was_sent(tile.parent())
}

// This counts even if the tile was taken for lost, but not if it was never sent.
pub fn Schedule.acknowledge(edit self, tile: Tile) {
  claim @view == old @view and @ledger.layout == old @ledger.layout and @sent == old @sent
  claim every other: Tile {
    @ledger.is_owed(other)
      == ((old @ledger).is_owed(other) and not (other == tile and @sent.has(tile)))
  }

  if @ledger.was_sent(tile) { @ledger.set(tile, :acknowledged) }
}

pub fn Schedule.mark_lost(edit self, tile: Tile) {
  claim @view == old @view and @ledger.layout == old @ledger.layout and @sent == old @sent

  if not @ledger.layout.has(tile) or @ledger.status(tile) is not :in_flight { return }
  @ledger.set(tile, :lost)
  if @view.shows(tile) { @visible_done = 0 }
}
