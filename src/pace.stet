// What acknowledgments show of a reader's link: how many bytes it should be given at once, and how
// long a tile may take to cross it.
//
// There's room for another tile while the bytes in flight are under two limits:
// - The window starts wide. It narrows when tiles queue on the link, and widens when they don't.
// - The slow start's limit is for a link that's left idle, where tiles never queue, and so the
//   window would stay wide until a large view flooded the link. It drops to what the link has been
//   seen to carry, and from then on only grows.
must not panic

import ./layout { Layout, Tile, tile_side }

// What a tile takes on a link beside its pixels: the rest of its datagram, and UDP's and IP's
// headers.
const overhead = 32 + 28
const whole_tile = tile_side * tile_side + overhead

pub type Bytes = Int where 0 <= it <= whole_tile

pub fn bytes_of(layout: Layout, tile: Tile) -> Bytes {
  require layout.has(tile)

  layout.pixels_in(tile) + overhead
}

// The window tends to what the link carries in this time. That keeps it busy for a round trip, and
// a new view waits behind little more.
const horizon = 1s

// But it only narrows if a whole window would spend longer than this in the link's queue.
const max_queuing = 750ms

// It takes two tiles sent together to show that a link has become faster.
const min_limit = 2 * whole_tile
const max_limit = 64 * whole_tile

// It's in bytes, since a tile at the page's edge can be tiny.
type Limit = Int where min_limit <= it <= max_limit

// The slowest link that the pace has to suit, 64 kbit/s, carries this much within the horizon.
const slowest_link_carries = 8000

const min_retry_after = 1s
const max_retry_after = 10s

// How long a tile waited for its acknowledgment.
pub type Wait =
  | exactly(Duration)
  | at_least(Duration)  // It was sent again, and either copy may be the one that arrived.
  | too_long            // It was given up on, and yet it arrived.

pub type Pace {
  window: Limit = max_limit,
  slow_start: SlowStart = SlowStart {},
  quickest_wait: Duration? = none,
  latest_wait: Duration = 0s,
  acknowledged_at: MonotonicTime = MonotonicTime.distant_past(),
}

pub fn Pace.new() -> Pace { Pace {} }

pub fn Pace.has_room(self, in_flight: Int) -> Bool { in_flight < min(@window, @slow_start.limit) }

fn Pace.time_in_queue(self) -> Duration { @latest_wait - (@quickest_wait else 0s) }

// A tile that's only queued waits as long as the one ahead of it did, plus its own time on the
// link. Until the window has narrowed, only the queue shows how long that may be.
pub fn Pace.retry_after(self) -> Duration {
  time_per_tile = horizon * whole_tile / @window
  margin = max(time_per_tile * 2, @time_in_queue() / 2)
  (@latest_wait + margin).clamp(min_retry_after, max_retry_after)
}

// Takes in the acknowledgment of a tile of that size, which came with that much in flight.
pub fn Pace.learn(edit self, wait: Wait, bytes: Bytes, in_flight: Int, now: MonotonicTime) {
  gap = now - @acknowledged_at
  @acknowledged_at = now
  @learn_wait(wait, gap)
  @slow_start.learn(bytes, gap)

  // Tiles arrive no closer together than the link's rate allows. But losses leave gaps too, so a
  // long one only counts against the link if tiles are also queuing.
  if gap * @window <= horizon * bytes {
    @window = min(@window + bytes, max_limit)
  } else if @time_in_queue() * @window > max_queuing * in_flight {
    @window = max(@window * 3 / 4, min_limit)
  }
}

fn Pace.learn_wait(edit self, wait: Wait, gap: Duration) {
  match wait {
    // The reader has missed its turns, or this tile would have been taken for lost by now.
    :exactly(time) | :at_least(time) if time >= @retry_after() => {}
    :exactly(time) => {
      @latest_wait = time

      // Even the first may have been in a long queue, which mustn't pass for the link's length.
      @quickest_wait = min(@quickest_wait else min_retry_after, time)
    }
    :at_least(time) => @latest_wait = max(@latest_wait, time)

    // It held up the tiles behind it. If they were sent again too, the queue would never clear.
    :too_long => @latest_wait += min(gap, min_retry_after)
  }
}

// Until it begins, its limit is out of the way. It never has to end, since on a fast link the limit
// soon grows back to that.
type SlowStart {
  carried: Limit = slowest_link_carries,  // The most that the link has shown for one horizon.
  limit: Limit = max_limit,
} where carried <= limit

// What the link has carried grows by a third at most, so that two acknowledgments that come
// together can't flood a slow link. The first tiles are still enough to show that a link is fast.
fn SlowStart.learn(edit self, bytes: Bytes, gap: Duration) {
  at_this_rate = horizon.micros() * bytes / max(gap.micros(), 1)
  @carried = at_this_rate.clamp(@carried, min(@carried * 4 / 3, max_limit))
  @limit = max(@limit, @carried)
}

// Doing this again changes nothing.
pub fn Pace.start_slowly(edit self) {
  claim @is_narrowed_from(old self)

  @slow_start.limit = @slow_start.carried
}

// Whether this is `before` with no more room, and with all that it had learned.
pub spec fn Pace.is_narrowed_from(self, before: Pace) -> Bool {
  carried = before.slow_start.carried
  @slow_start.limit <= before.slow_start.limit
    and self == Pace { ..before, slow_start: SlowStart { carried, limit: carried } }
}
