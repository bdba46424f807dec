// Decides which tile a reader is sent next. It knows nothing of time or of the network.
must not panic

import ./clip { Clip, everything }
import ./layout { Layout, Tile, parent_is_on_the_page }
import ./ledger { Ledger }
import ./rectangle { whole_page }
import ./sweep { Sweep }
import ./view { View, parent_is_visible_and_ranks_sooner }

pub type Schedule {
  pub readonly ledger: Ledger,
  pub readonly view: View,
  visible: List<Tile>,
  visible_done: Size = 0,  // How many of `visible`, from the first, are known not to be owed.
  pub readonly clip: Clip = everything(),
  sweeps: List<Sweep> = [],  // One for each of the clip's rectangles.
  page_sweep: Sweep,

  // Every tile that `next` has returned, in order.
  pub readonly sent: ProofOnly<List<Tile>> = proof_only([]),
}
  // Detail is never sent before the coarser tile beneath it has been sent.
  claim every i, tile in @sent {
    if tile.level < @ledger.layout.top { @sent[..i].has(tile.parent()) }
  }
  claim every tile: Tile { @ledger.was_sent(tile) == @sent.has(tile) }
  claim @view.is_listed_by(@visible, @ledger.layout)
  claim @visible_done <= @visible.size
  claim every i in 0..@visible_done { not @ledger.is_owed(@visible[i]) }
  claim @sweeps.size == @clip.rectangles.size
  claim every i, sweep in @sweeps {
    sweep.area == @clip.rectangles[i] and sweep.misses_nothing(@ledger)
  }
  claim @page_sweep.area == whole_page(@ledger.layout) and @page_sweep.misses_nothing(@ledger)

pub fn Schedule.new(layout: Layout, view: View) -> Schedule {
  claim result.ledger.layout == layout and result.view == view and result.sent.is_empty()
  claim result.clip == everything()

  page_sweep = Sweep(layout, whole_page(layout))
  Schedule { ledger: Ledger(layout), view, visible: view.tiles(layout), page_sweep }
}

pub fn Schedule.look_at(edit self, view: View) {
  claim @view == view and @clip == old @clip and @ledger == old @ledger and @sent == old @sent

  if view == @view { return }
  @view = view
  @visible = view.tiles(@ledger.layout)
  @visible_done = 0
}

pub fn Schedule.set_clip(edit self, clip: Clip) {
  require clip.is_good_for(@ledger.layout)
  claim @view == old @view and @clip == clip and @ledger == old @ledger and @sent == old @sent

  if clip == @clip { return }
  @sweeps = clip.rectangles.map(area => Sweep(@ledger.layout, area))
  @clip = clip
}

// Returns the tile to send now, which then counts as in flight. It's only one that's out of sight
// if `has_time_to_spare`.
pub fn Schedule.next(edit self, has_time_to_spare: Bool) -> Tile? {
  claim @view == old @view and @clip == old @clip and @ledger.layout == old @ledger.layout
  claim @sent == if result is some(tile) { old @sent + [tile] } else { old @sent }

  // No tile is sent while it's in flight, or once it's been acknowledged.
  claim if result is some(tile) { (old @ledger).is_owed(tile) and @ledger.is_in_flight(tile) }

  // No other tile's status changes.
  claim every other: Tile {
    if result != other {
      @ledger.is_owed(other) == (old @ledger).is_owed(other)
        and @ledger.is_in_flight(other) == (old @ledger).is_in_flight(other)
    }
  }

  // While a visible tile is owed, a visible tile is sent. None that's owed is coarser than the one
  // that's sent, or as coarse and nearer the center.
  claim every owed: Tile {
    if @view.shows(owed) and (old @ledger).is_owed(owed) {
      result is some(tile) and @view.may_lead(tile, owed)
    }
  }

  // Spare time goes to what the clip calls for, in the clip's order, and to nothing else.
  claim if result is some(tile) and not @view.shows(tile) {
    has_time_to_spare
      and @clip.calls_for(tile)
      and (tile.level == 0 or not (old @sent).has(tile))
      and every other: Tile {
        if (old @ledger).is_needed_to_save(other) { not @clip.puts_before(other, tile) }
      }
  }

  claim if has_time_to_spare and result is none {
    every tile: Tile {
      if tile.level == 0 and @clip.calls_for(tile) { not @ledger.is_owed(tile) }
    }
  }

  tile = try (@first_visible() else if has_time_to_spare { @first_to_save() } else { none })
  @ledger.set(tile, if @ledger.was_sent(tile) { :in_flight_again } else { :in_flight })
  @sent = proof_only(@sent + [tile])
  tile
}

fn Schedule.first_visible(edit self) -> Tile? {
  claim @view == old @view and @clip == old @clip and @ledger == old @ledger and @sent == old @sent
  claim if result is some(tile) {
    @view.shows(tile) and @ledger.is_owed(tile) and @ledger.is_supported(tile)
  }

  claim every owed: Tile {
    if @view.shows(owed) and @ledger.is_owed(owed) {
      result is some(tile) and @view.rank(tile) <= @view.rank(owed)
    }
  }

  while @visible.get(@visible_done) is some(tile) {
    if @ledger.is_owed(tile) {
      prove if tile.level < @ledger.layout.top { @ledger.was_sent(tile.parent()) } by {
        parent_is_on_the_page(@ledger.layout, tile)
        parent_is_visible_and_ranks_sooner(@view, tile)
      }

      return tile
    }

    @visible_done += 1
  }

  none
}

fn Schedule.first_to_save(edit self) -> Tile? {
  claim @view == old @view and @clip == old @clip and @ledger == old @ledger and @sent == old @sent
  claim if result is some(tile) {
    @clip.calls_for(tile) and @ledger.is_needed_to_save(tile) and @ledger.is_supported(tile)
  }

  claim every other: Tile {
    if @ledger.is_needed_to_save(other) {
      if result is some(tile) {
        not @clip.puts_before(other, tile)
      } else {
        not @clip.calls_for(other)
      }
    }
  }

  for at, edit sweep in @sweeps {
    invariant every other: Tile {
      if @ledger.is_needed_to_save(other) { @clip.part_of(other) >= at }
    }

    if sweep.first_needed(@ledger) is some(tile) { return tile }
  }

  if @clip.wants_rest { @page_sweep.first_needed(@ledger) } else { none }
}

// This counts even if the tile was taken for lost, but not if it was never sent.
pub fn Schedule.acknowledge(edit self, tile: Tile) {
  claim @view == old @view
    and @clip == old @clip
    and @ledger.layout == old @ledger.layout
    and @sent == old @sent
  claim every other: Tile {
    @ledger.is_owed(other)
      == ((old @ledger).is_owed(other) and not (other == tile and @sent.has(tile)))
  }

  if not @ledger.was_sent(tile) { return }
  was_lost = @ledger.status(tile) is :lost | :in_flight_again
  @ledger.set(tile, if was_lost { :acknowledged_once } else { :acknowledged })
}

pub fn Schedule.mark_lost(edit self, tile: Tile) {
  claim @view == old @view
    and @clip == old @clip
    and @ledger.layout == old @ledger.layout
    and @sent == old @sent
  claim every other: Tile {
    @ledger.is_owed(other)
      == ((old @ledger).is_owed(other) or (other == tile and (old @ledger).is_in_flight(tile)))
  }

  claim every other: Tile {
    @ledger.is_in_flight(other) == ((old @ledger).is_in_flight(other) and other != tile)
  }

  if not @ledger.is_in_flight(tile) { return }
  @ledger.set(tile, :lost)
  if @view.shows(tile) { @visible_done = 0 }
  if tile.level > 0 { return }
  for edit sweep in @sweeps { sweep.go_back_to(tile) }
  @page_sweep.go_back_to(tile)
}
