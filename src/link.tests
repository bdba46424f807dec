// A reader and its reading, at the two ends of a simulated link.
import random
import ./clip { Clip }
import ./layout { Layout, Tile }
import ./reading { Reading }
import ./view { View }

// The rate limits the way to the reader, and none means no limit. Losses happen both ways.
pub data Link { kbits: Int?, round_trip: Duration, loss_percent: Int = 0 }

const queue_size = 100

// How long the link is busy with a tile. Its datagram has 32 bytes beside the pixels, and UDP and
// IP add 28.
fn Link.time_for(self, layout: Layout, tile: Tile) -> Duration {
  kbits = @kbits else return 0s
  width = min(32, layout.width.ceil_div(1 << tile.level) - 32 * tile.column)
  height = min(32, layout.height.ceil_div(1 << tile.level) - 32 * tile.row)
  8ms * (width * height + 32 + 28) / kbits
}

type Message = view(u32, View) | acknowledge(Tile) | clip(u32, Clip)

pub data Arrival { at: MonotonicTime, tile: Tile, is_repeat: Bool }

// The reader acknowledges each tile as it arrives, and repeats its view every second.
pub type Trial {
  pub link: Link,
  pub readonly reading: Reading,
  pub readonly arrivals: List<Arrival> = [],
  rng: random.Rng,
  now: MonotonicTime,
  next_turn: MonotonicTime,
  view: View,
  sequence: u32 = 1,
  clips: u32 = 0,
  next_view: MonotonicTime,
  held: Set<Tile> = Set(),
  busy_until: MonotonicTime = MonotonicTime.distant_past(),
  queue: Deque<MonotonicTime> = Deque(),  // When each waiting tile will have left.
  to_reader: Deque<(MonotonicTime, Tile)> = Deque(),
  to_server: Deque<(MonotonicTime, Message)> = Deque(),
}

// The reader has just sent its first view, which isn't lost.
pub fn Trial.new(
  link: Link,
  view: View,
  layout: Layout = Layout(9000, 6500),
  seed: u64 = 0,
) -> Trial {
  now = MonotonicTime.distant_past()
  start = now + link.round_trip / 2
  Trial {
    link,
    reading: Reading(layout, 1, view, start),
    rng: random.new(seed),
    now,
    next_turn: start,
    view,
    next_view: now + 1s,
  }
}

pub fn Trial.look_at(edit self, view: View) {
  @view = view
  @sequence += 1
  @next_view = @now
}

pub fn Trial.clip(edit self, take clip: Clip) {
  @clips += 1
  @send_message(:clip(@clips, clip))
}

pub fn Trial.wait(edit self, time: Duration) {
  end = @now + time
  while @next_event() <= end { @step() }
  @now = end
}

// The reader is busy for that long, and then finds what has arrived.
pub fn Trial.stall(edit self, time: Duration) { @busy_until = @now + time }

// How long a view's first missing tile took, and how long all of them did. The link takes
// `carrying` to carry them, and `round_trips` is an idle round trip for every 64 of them.
pub data Sharpening { first: Duration, all: Duration, carrying: Duration, round_trips: Duration }

pub fn Sharpening.promised(self) -> Duration { max(@carrying, @round_trips) * 5 / 4 + 2s }
pub fn Sharpening.is_on_time(self) -> Bool { @first <= 2s and @all <= @promised() }

// Runs until the reader has every visible tile.
pub fn Trial.sharpen(edit self) -> Sharpening {
  (start, layout) = (@now, @reading.layout())
  missing = @view.tiles(layout).filter(tile => not @held.has(tile))
  var first = 0s, carrying = 0s
  for i, tile in missing {
    while not @held.has(tile) { @step() }
    if i == 0 { first = @now - start }
    carrying += @link.time_for(layout, tile)
  }

  Sharpening {
    first,
    all: @now - start,
    carrying,
    round_trips: @link.round_trip * missing.size / 64,
  }
}

// Whether at most a tenth of the tiles that have arrived since that time in the trial were repeats.
pub fn Trial.has_few_repeats(self, since: Duration) -> Bool {
  arrivals = @arrivals.filter(arrival => arrival.at >= MonotonicTime.distant_past() + since)
  10 * arrivals.count(arrival => arrival.is_repeat) <= arrivals.size
}

fn Trial.next_event(self) -> MonotonicTime {
  var next = @next_view
  if @to_reader.first() is some((at, _)) { next = min(next, at) }
  next = min(max(next, @busy_until), @next_turn)
  if @to_server.first() is some((at, _)) { next = min(next, at) }
  next
}

fn Trial.step(edit self) {
  @now = max(@now, @next_event())
  if @now >= @busy_until { @run_reader() }
  @run_server()
}

fn Trial.run_reader(edit self) {
  while @to_reader.first() is some((at, tile)) and at <= @now {
    _ = @to_reader.pop_front()
    @arrivals.push(Arrival { at: @now, tile, is_repeat: not @held.add(tile) })
    @send_message(:acknowledge(tile))
  }

  if @next_view <= @now {
    @send_message(:view(@sequence, @view))
    @next_view = @now + 1s
  }
}

// As in src/main.stet, a turn follows the datagrams that were waiting, or else 50 ms without any.
fn Trial.run_server(edit self) {
  while @to_server.first() is some((at, message)) and at <= @now {
    match message {
      :view(sequence, view) => @reading.look_at(sequence, view, @now)
      :acknowledge(tile) => @reading.acknowledge(tile, @now)
      :clip(sequence, clip) => @reading.set_clip(sequence, clip, @now)
    }

    _ = @to_server.pop_front()
    @next_turn = @now
  }

  if @next_turn > @now { return }
  @next_turn = @now + 50ms
  for tile in @reading.tiles_due(@now) { @send_tile(tile) }
}

fn Trial.send_message(edit self, message: Message) {
  if not @loses() { @to_server.push_back((@now + @link.round_trip / 2, message)) }
}

fn Trial.send_tile(edit self, tile: Tile) {
  while @queue.first() is some(leaves) and leaves <= @now { _ = @queue.pop_front() }
  if @queue.size == queue_size { return }
  leaves = (@queue.last() else @now) + @link.time_for(@reading.layout(), tile)
  @queue.push_back(leaves)
  if not @loses() { @to_reader.push_back((leaves + @link.round_trip / 2, tile)) }
}

fn Trial.loses(edit self) -> Bool { @rng.below(100) < @link.loss_percent }
