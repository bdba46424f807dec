// What acknowledgments show of a reader's link: how many bytes it should be given at once, and how
// long a tile may take to cross it.
must not panic

import ./layout { Layout, Tile, tile_side }

// What a tile takes on a link beside its pixels: the rest of its datagram, and UDP's and IP's
// headers.
const overhead = 32 + 28
const whole_tile = tile_side * tile_side + overhead

pub type Bytes = Int where 0 <= it <= whole_tile

pub fn bytes_of(layout: Layout, tile: Tile) -> Bytes {
  require layout.has(tile)

  layout.pixels_in(tile) + overhead
}

// The window tends to what the link carries in this time. That keeps it busy for a round trip, and
// a new view waits behind little more.
const horizon = 1s

// But it only narrows if a whole window would spend longer than this in the link's queue.
const max_queuing = 750ms

// It takes two tiles sent together to show that a link has become faster.
const min_window = 2 * whole_tile
const max_window = 64 * whole_tile
type Window = Int where min_window <= it <= max_window

// The slowest link that the pace has to suit, 64 kbit/s, carries this much within the horizon.
const safe_window = 8000

const min_retry_after = 1s
const max_retry_after = 10s

// How long a tile waited for its acknowledgment.
pub type Wait =
  | exactly(Duration)
  | at_least(Duration)  // It was sent again, and either copy may be the one that arrived.
  | too_long            // It was given up on, and yet it arrived.

pub type Pace {
  window: Window = max_window,   // In bytes, since a tile at the page's edge can be tiny.
  earned: Window = safe_window,  // How wide a window the link has been seen to carry.
  has_to_earn_room: Bool = false,
  quickest_wait: Duration? = none,
  latest_wait: Duration = 0s,
  acknowledged_at: MonotonicTime = MonotonicTime.distant_past(),
}

pub fn Pace.new() -> Pace { Pace {} }

fn Pace.room(self) -> Window {
  if @has_to_earn_room { min(@window, @earned) } else { @window }
}

pub fn Pace.has_room(self, in_flight: Int) -> Bool { in_flight < @room() }

fn Pace.time_in_queue(self) -> Duration { @latest_wait - (@quickest_wait else 0s) }

// A tile that's only queued waits as long as the one ahead of it did, plus its own time on the
// link. Until the window has narrowed, only the queue shows how long that may be.
pub fn Pace.retry_after(self) -> Duration {
  time_per_tile = horizon * whole_tile / @window
  margin = max(time_per_tile * 2, @time_in_queue() / 2)
  (@latest_wait + margin).clamp(min_retry_after, max_retry_after)
}

// Takes in the acknowledgment of a tile of that size, which came with that much in flight.
pub fn Pace.learn(edit self, wait: Wait, bytes: Bytes, in_flight: Int, now: MonotonicTime) {
  gap = now - @acknowledged_at
  @acknowledged_at = now
  @learn_wait(wait, gap)
  @earn(bytes, gap)

  // Tiles arrive no closer together than the link's rate allows. But losses leave gaps too, so a
  // long one only counts against the link if tiles are also queuing.
  if gap * @window <= horizon * bytes {
    @window = min(@window + bytes, max_window)
  } else if @time_in_queue() * @window > max_queuing * in_flight {
    @window = max(@window * 3 / 4, min_window)
  }
}

// It grows by a third at most, so that two acknowledgments that come together can't flood a slow
// link. One safe window of tiles is still enough to show that a link is fast.
fn Pace.earn(edit self, bytes: Bytes, gap: Duration) {
  carried = horizon.micros() * bytes / max(gap.micros(), 1)
  @earned = carried.clamp(@earned, min(@earned * 4 / 3, max_window))
}

// The window starts wide, and only narrows once tiles queue. On an idle link they never do, so it
// would stay wide until a large view flooded the link.
pub fn Pace.give_up_unearned_room(edit self) {
  claim @is_narrowed_from(old self)

  @has_to_earn_room = true
}

// Whether this is `before` with no more room, and with all that it had learned.
pub spec fn Pace.is_narrowed_from(self, before: Pace) -> Bool {
  @room() <= before.room() and self == Pace { ..before, has_to_earn_room: @has_to_earn_room }
}

fn Pace.learn_wait(edit self, wait: Wait, gap: Duration) {
  match wait {
    // The reader has missed its turns, or this tile would have been taken for lost by now.
    :exactly(time) | :at_least(time) if time >= @retry_after() => {}
    :exactly(time) => {
      @latest_wait = time

      // Even the first may have been in a long queue, which mustn't pass for the link's length.
      @quickest_wait = min(@quickest_wait else min_retry_after, time)
    }
    :at_least(time) => @latest_wait = max(@latest_wait, time)

    // It held up the tiles behind it. If they were sent again too, the queue would never clear.
    :too_long => @latest_wait += min(gap, min_retry_after)
  }
}
