// One reader's visit to one page: how many tiles may be on their way, and when one is taken for
// lost.
must not panic

import ./clip { Clip, everything }
import ./layout { Layout, Tile }
import ./pace { Bytes, Pace, Wait, bytes_of }
import ./schedule { Schedule }
import ./view { View }

// This many tiles fit in the receive buffer that Linux gives a socket by default.
const max_in_flight = 64

// Tiles that are out of sight get only half of that, so that a new view finds room at once.
const spare_time_below = 32

// A tile is taken for lost when the pace says, or once this many later ones have been acknowledged.
const max_overtakes = 3

// Nothing is sent to a reader who has been silent for this long.
const pause_after = 5s

data Flight { tile: Tile, bytes: Bytes, sent_at: MonotonicTime, overtakes: u8 = 0 }

fn Flight.is_lost(self, retry_after: Duration, now: MonotonicTime) -> Bool {
  @overtakes >= max_overtakes or now - @sent_at >= retry_after
}

pub type Reading {
  pub readonly schedule: Schedule,

  // The schedule only gets this when it's time to send, so a burst of views is cheap.
  pub readonly view: View,
  pub readonly sequence: u32,               // The reader's number for `view`.
  pub readonly clip_sequence: u32? = none,  // Its number for the clip in force, if it has sent one.
  flights: List<Flight> = [],               // Oldest first.
  bytes_in_flight: Int = 0,
  pace: Pace = Pace(),
  pub readonly heard_at: MonotonicTime,
}
  claim @flights.size <= max_in_flight
  claim @bytes_in_flight == @flights.sum(flight => flight.bytes)

  // No tile is left in flight with nothing to notice that it's lost.
  claim every tile: Tile {
    if @schedule.ledger.is_in_flight(tile) {
      any flight in @flights { flight.tile == tile }
    }
  }

pub fn Reading.new(layout: Layout, sequence: u32, view: View, now: MonotonicTime) -> Reading {
  claim result.layout() == layout and result.schedule.sent.is_empty() and result.flights.is_empty()
  claim result.view == view and result.sequence == sequence and result.heard_at == now
  claim result.schedule.clip == everything() and result.clip_sequence is none

  // Like any later view, the first is only planned when it's time to send.
  one_pixel = View { ..view, width: 1, height: 1 }
  Reading { schedule: Schedule(layout, one_pixel), view, sequence, heard_at: now }
}

pub fn Reading.layout(self) -> Layout { @schedule.ledger.layout }

// Whether this is what `before` becomes when its reader reports a view.
pub spec fn Reading.has_heard_view(
  self,
  before: Reading,
  sequence: u32,
  view: View,
  now: MonotonicTime,
) -> Bool {
  @view == (if sequence > before.sequence { view } else { before.view })
    and @sequence == max(sequence, before.sequence)
    and @heard_at == now
    and @clip_sequence == before.clip_sequence
    and identical(@schedule, before.schedule)
    and @flights == before.flights
    and @pace == before.pace
}

// Datagrams can be reordered, so only a view with a higher number replaces the current one.
pub fn Reading.look_at(edit self, sequence: u32, view: View, now: MonotonicTime) {
  claim @has_heard_view(old self, sequence, view, now)

  @heard_at = now
  if sequence > @sequence {
    @sequence = sequence
    @view = view
  }
}

// Whether the clip is the first, or newer than the one in force, or an exact repeat of that.
pub fn Reading.heeds(self, sequence: u32, clip: Clip) -> Bool {
  in_force = @clip_sequence else return true
  sequence > in_force or (sequence == in_force and clip == @schedule.clip)
}

// Whether this is what `before` becomes when that clip is heeded.
pub spec fn Reading.has_heard_clip(
  self,
  before: Reading,
  sequence: u32,
  clip: Clip,
  now: MonotonicTime,
) -> Bool {
  @schedule.clip == clip
    and @clip_sequence == sequence
    and @heard_at == now
    and @view == before.view
    and @sequence == before.sequence
    and @schedule.ledger == before.schedule.ledger
    and @schedule.sent == before.schedule.sent
    and @flights == before.flights
    and @pace == before.pace
}

pub fn Reading.set_clip(edit self, sequence: u32, clip: Clip, now: MonotonicTime) {
  require @heeds(sequence, clip) and clip.is_good_for(@layout())
  claim @has_heard_clip(old self, sequence, clip, now)

  @heard_at = now
  @clip_sequence = sequence
  @schedule.set_clip(clip)
}

pub spec fn Reading.has_same_clip(self, other: Reading) -> Bool {
  @schedule.clip == other.schedule.clip and @clip_sequence == other.clip_sequence
}

// Whether this is `before` with just those tiles acknowledged, leaving out any that weren't sent.
pub spec fn Reading.has_settled(self, before: Reading, tiles: [Tile]) -> Bool {
  @layout() == before.layout()
    and @schedule.sent == before.schedule.sent
    and @view == before.view
    and @sequence == before.sequence
    and @has_same_clip(before)
    and every tile: Tile {
      @schedule.ledger.is_acknowledged(tile)
        == (before.schedule.ledger.is_acknowledged(tile)
          or (tiles.has(tile) and @schedule.sent.has(tile)))
    }
}

pub fn Reading.acknowledge(edit self, tile: Tile, now: MonotonicTime) {
  claim @has_settled(old self, [tile]) and @heard_at == now

  @heard_at = now
  if not @schedule.ledger.may_be_on_its_way(tile) { return }

  @pace.learn(@wait_for(tile, now), bytes_of(@layout(), tile), @bytes_in_flight, now)
  if @flights.find_where(flight => flight.tile == tile) is some(at) {
    // If the tile was sent twice, this may be for the first copy, which overtook nothing.
    if not @schedule.ledger.is_in_flight_again(tile) {
      for i in 0..at {
        if @flights[i].overtakes < max_overtakes { @flights[i].overtakes += 1 }
      }
    }

    @bytes_in_flight -= @flights.remove(at).bytes
  }

  @schedule.acknowledge(tile)
}

fn Reading.wait_for(self, tile: Tile, now: MonotonicTime) -> Wait {
  sent_at = (@flights.first_where(flight => flight.tile == tile) else return :too_long).sent_at
  if @schedule.ledger.is_in_flight_again(tile) {
    :at_least(now - sent_at)
  } else {
    :exactly(now - sent_at)
  }
}

// The view that `tiles_due` has yet to plan, if there is one.
pub fn Reading.new_view(self) -> View? {
  if @view == @schedule.view { none } else { @view }
}

// Returns the tiles to send now, in order.
pub fn Reading.tiles_due(edit self, now: MonotonicTime) -> List<Tile> {
  claim every tile in result { @layout().has(tile) }
  claim @is_turn_after(old self, result, now)

  var tiles = List<Tile>()
  if now - @heard_at >= pause_after { return tiles }

  @give_up_on_lost(now)
  @schedule.look_at(@view)
  spec at_first = @schedule.ledger
  loop {
    invariant every tile: Tile {
      if at_first.is_owed(tile) { tiles.has(tile) or @schedule.ledger.is_owed(tile) }
    }

    invariant @is_in_order(tiles) and @wants_all(tiles)
    invariant every flight in @flights { now - flight.sent_at < @pace.retry_after() }

    tiles.push(@launch(now) else break)
  }

  if @is_left_idle_by_clip() { @pace.start_slowly() }
  tiles
}

// Whether a turn has ended with room to spare, for a reader who declines the rest of the page.
fn Reading.is_left_idle_by_clip(self) -> Bool {
  not @schedule.clip.wants_rest
    and @flights.size < spare_time_below
    and @pace.has_room(@bytes_in_flight)
}

// Puts the schedule's next tile in flight, if there's room for it.
fn Reading.launch(edit self, now: MonotonicTime) -> Tile? {
  proved require @schedule.view == @view
  claim @layout() == (old self).layout() and @heard_at == old @heard_at
  claim @view == old @view and @schedule.view == @view and @pace == old @pace
  claim @has_same_clip(old self)
  claim if result is some(tile) {
    @layout().has(tile)
      and (@view.shows(tile) or @schedule.clip.calls_for(tile))
      and @schedule.sent == old @schedule.sent + [tile]
      and @flights
        == old @flights + [Flight { tile, bytes: bytes_of(@layout(), tile), sent_at: now }]
      and (old @schedule.ledger).is_owed(tile)
  } else {
    @schedule.sent == old @schedule.sent and @flights == old @flights and @has_used_its_room()
  }

  claim every owed: Tile {
    if @view.shows(owed) and (old @schedule.ledger).is_owed(owed) {
      if result is some(tile) { @view.may_lead(tile, owed) }
    }
  }

  claim every other: Tile {
    @schedule.ledger.is_owed(other) == ((old @schedule.ledger).is_owed(other) and result != other)
  }

  claim every tile: Tile {
    @schedule.ledger.is_acknowledged(tile) == (old @schedule.ledger).is_acknowledged(tile)
  }

  if @flights.size >= max_in_flight or not @pace.has_room(@bytes_in_flight) { return none }
  tile = try @schedule.next(has_time_to_spare: @flights.size < spare_time_below)
  bytes = bytes_of(@schedule.ledger.layout, tile)
  @flights.push(Flight { tile, bytes, sent_at: now })
  @bytes_in_flight += bytes
  tile
}

// Whether this is what `before` becomes by a turn in which it's sent those tiles.
pub spec fn Reading.is_turn_after(
  self,
  before: Reading,
  tiles: [Tile],
  now: MonotonicTime,
) -> Bool {
  opaque

  @has_sent(before, tiles, now)
    and @is_in_order(tiles)
    and @wants_all(tiles)
    and @has_kept_up(before, tiles, now)
}

// Whether this is `before` with those tiles sent.
pub spec fn Reading.has_sent(self, before: Reading, tiles: [Tile], now: MonotonicTime) -> Bool {
  @layout() == before.layout()
    and @view == before.view
    and @sequence == before.sequence
    and @has_same_clip(before)
    and @heard_at == before.heard_at
    and (@pace == before.pace or (@is_held_back_by_clip() and @pace.is_narrowed_from(before.pace)))
    and @schedule.sent == before.schedule.sent + tiles
    and (now - @heard_at < 5s or tiles.is_empty())
    // Only the reader can settle a tile. Until it does, the tile is in flight or owed.
    and every tile: Tile {
      @schedule.ledger.is_acknowledged(tile) == before.schedule.ledger.is_acknowledged(tile)
    }
}

spec fn Reading.is_held_back_by_clip(self) -> Bool {
  not @schedule.clip.wants_rest and @owes_nothing_visible() and @owes_nothing_to_save()
}

// Whether those tiles were enough, for a reader who's there.
pub spec fn Reading.has_kept_up(self, before: Reading, tiles: [Tile], now: MonotonicTime) -> Bool {
  if now - @heard_at >= 5s { return true }

  // No tile stays in flight for good, and none that matters waits while there's room for it.
  retry_after = @pace.retry_after()
  1s <= retry_after <= 10s
    and (every flight in @flights { now - flight.sent_at < retry_after })
    and @has_used_its_room()
    // A tile that has gone unacknowledged for that long is sent again, or else is owed again.
    and every flight in before.flights {
      if now - flight.sent_at >= retry_after and before.schedule.ledger.is_in_flight(flight.tile) {
        tiles.has(flight.tile) or @schedule.ledger.is_owed(flight.tile)
      }
    }
}

// Whether these tiles, which have just been chosen, are in the order that the latest view calls
// for. Only a visible tile that's no finer, and in the same level no further from the center, goes
// ahead of a visible one, whether that's later in the list or still owed.
pub spec fn Reading.is_in_order(self, tiles: [Tile]) -> Bool {
  (every j in 0..tiles.size {
    if @view.shows(tiles[j]) {
      every i in 0..j { @view.may_lead(tiles[i], tiles[j]) }
    }
  })
    and every owed: Tile {
      if @view.shows(owed) and @schedule.ledger.is_owed(owed) {
        every tile in tiles { @view.may_lead(tile, owed) }
      }
    }
}

spec fn Reading.wants_all(self, tiles: [Tile]) -> Bool {
  every tile in tiles { @view.shows(tile) or @schedule.clip.calls_for(tile) }
}

// Whether a tile that matters only waits because enough are in flight, and that's never none.
spec fn Reading.has_used_its_room(self) -> Bool {
  if @flights.size > 0 and not @pace.has_room(@bytes_in_flight) { return true }

  (@flights.size == 64 or @owes_nothing_visible())
    and (@flights.size >= 32 or @owes_nothing_to_save())
}

spec fn Reading.owes_nothing_visible(self) -> Bool {
  every tile: Tile {
    if @view.shows(tile) { not @schedule.ledger.is_owed(tile) }
  }
}

spec fn Reading.owes_nothing_to_save(self) -> Bool {
  every tile: Tile {
    if tile.level == 0 and @schedule.clip.calls_for(tile) { not @schedule.ledger.is_owed(tile) }
  }
}

fn Reading.give_up_on_lost(edit self, now: MonotonicTime) {
  claim @layout() == (old self).layout() and @view == old @view and @heard_at == old @heard_at
  claim @schedule.sent == old @schedule.sent and @pace == old @pace and @has_same_clip(old self)
  claim every flight in @flights { not flight.is_lost(@pace.retry_after(), now) }
  claim every tile: Tile {
    @schedule.ledger.is_acknowledged(tile) == (old @schedule.ledger).is_acknowledged(tile)
  }

  claim every flight in old @flights {
    if flight.is_lost(@pace.retry_after(), now)
        and (old @schedule.ledger).is_in_flight(flight.tile) {
      @schedule.ledger.is_owed(flight.tile)
    }
  }

  retry_after = @pace.retry_after()
  for at, flight in @flights {
    invariant every i in 0..at {
      if @flights[i].is_lost(retry_after, now) {
        not @schedule.ledger.is_in_flight(@flights[i].tile)
      }
    }

    if flight.is_lost(retry_after, now) { @schedule.mark_lost(flight.tile) }
  }

  @flights.retain(flight => not flight.is_lost(retry_after, now))
  @bytes_in_flight = @flights.sum(flight => flight.bytes)
}
