import random
import ./layout { Side }
import ./link { Link, Trial }
import ./rectangle { Rectangle }
import ./view { Coordinate, ScreenSide }

// On a page of 1024 by 1024, the first shows 6 tiles, the second 5 others, and the third all.
const corner = View { level: 0, x: 16, y: 16, width: 32, height: 32 }
const far_corner = View { ..corner, x: 1008, y: 1008 }
const whole = View { level: 0, x: 512, y: 512, width: 1024, height: 1024 }

fn after(time: Duration) -> MonotonicTime { MonotonicTime.distant_past() + time }

fn start(view: View) -> Reading { Reading(Layout(1024, 1024), 1, view, after(0s)) }

test "each acknowledgment makes room for one more tile, and a repeated one doesn't" {
  var reading = start(whole)
  first = reading.tiles_due(after(0s))
  expect first.size == 64 and reading.tiles_due(after(1ms)).is_empty()
  for _ in 0..2 { reading.acknowledge(first[0], after(2ms)) }
  expect reading.tiles_due(after(2ms)).size == 1
}

test "completing the page leaves room for a new view, and a late view doesn't undo it" {
  var reading = start(corner)
  expect reading.tiles_due(after(0s)).size == 32
  reading.look_at(3, far_corner, after(1ms))
  reading.look_at(2, whole, after(1ms))
  expect reading.tiles_due(after(1ms)) == [
    Tile { level: 2, column: 7, row: 7 },
    Tile { level: 1, column: 15, row: 15 },
    Tile { level: 0, column: 31, row: 31 },
  ]
}

test "a tile is sent again after a second" {
  var reading = start(whole)
  first = reading.tiles_due(after(0s))
  expect reading.tiles_due(after(999ms)).is_empty()
  expect reading.tiles_due(after(1s)) == first
}

test "a tile is sent again as soon as three later ones are acknowledged" {
  var reading = start(whole)
  first = reading.tiles_due(after(0s))
  for i in 1..=3 {
    reading.acknowledge(first[i], after(1ms))
    expect reading.tiles_due(after(1ms)).has(first[0]) == (i == 3)
  }
}

test "acknowledgments that were only late don't set off more retries" {
  var reading = start(whole)
  first = reading.tiles_due(after(0s))
  for tile in first[3..6] { reading.acknowledge(tile, after(1ms)) }
  expect reading.tiles_due(after(1ms))[..3] == first[..3]
  for tile in first[..3] { reading.acknowledge(tile, after(2ms)) }
  expect reading.tiles_due(after(2ms)).all(tile => not first.has(tile))
}

test "repeating an acknowledgment doesn't slow the pace" {
  var reading = start(whole)
  first = reading.tiles_due(after(0s))
  for tick in 1..=40 {
    reading.acknowledge(first[0], after(250ms * tick))
    expect reading.tiles_due(after(250ms * tick)).has(first[1]) == (tick % 4 == 0)
  }
}

test "a silent reader is sent nothing until it speaks again" {
  var reading = start(whole)
  first = reading.tiles_due(after(0s))
  expect reading.tiles_due(after(5s)).is_empty()
  reading.look_at(1, whole, after(9s))
  expect reading.tiles_due(after(9s)) == first
}

test "a restless reader who loses half of everything still gets the whole page" (seed: u32) {
  var rng = random.new(seed), sent = Set<Tile>(), finest = Set<Tile>()
  var reading = Reading(Layout(333, 250), 0, corner, after(0s))
  for tick in 1..=200 {
    now = after(250ms * tick)
    view = View { level: rng.below(5), x: rng.below(333), y: rng.below(250), width: 90, height: 20 }
    reading.look_at(u32(tick), view, now)
    for tile in reading.tiles_due(now) {
      expect tile.level == 4 or sent.has(tile.parent())
      sent.add(tile)
      if rng.chance(0.5) { continue }
      if tile.level == 0 { finest.add(tile) }
      if rng.chance(0.5) { reading.acknowledge(tile, now) }
    }
  }

  expect finest.size == 11 * 8
}

test "any view or acknowledgment ends a silence, even one that changes nothing else" {
  var reading = start(whole)
  first = reading.tiles_due(after(0s))
  match each(0..3) {
    0 => reading.acknowledge(first[63], after(9s))
    1 => reading.acknowledge(Tile { level: 0, column: 0, row: 0 }, after(9s))  // It wasn't sent.
    else => reading.look_at(0, corner, after(9s))
  }

  expect reading.tiles_due(after(13.999s))[..63] == first[..63]
  expect reading.tiles_due(after(15s)).is_empty()
}

const nothing_more = Clip { wants_rest: false, rectangles: [] }

test "a clip is heeded if it's the first, or newer, or an exact repeat" {
  var reading = start(corner)
  expect reading.heeds(0, everything())
  reading.set_clip(5, nothing_more, after(0s))
  reading.look_at(9, whole, after(0s))
  expect reading.heeds(5, nothing_more) and reading.heeds(6, everything())
  expect not reading.heeds(5, everything()) and not reading.heeds(4, nothing_more)
}

test "a clip outlasts a pause and a new view, and repeating it ends a silence" {
  var reading = start(corner)
  reading.set_clip(1, nothing_more, after(0s))
  expect reading.tiles_due(after(0s)).size == 6
  reading.look_at(2, far_corner, after(1s))
  expect reading.tiles_due(after(9s)).is_empty()
  reading.set_clip(1, nothing_more, after(9s))
  expect reading.tiles_due(after(9s)) == far_corner.tiles(reading.layout())
}

test "a restless reader who loses half of everything gets its rectangles, and little else" (
  seed: u32,
) {
  var rng = random.new(seed), sent = Set<Tile>(), held = Set<Tile>(), clip = nothing_more
  var reading = Reading(Layout(333, 250), 0, corner, after(0s))
  for tick in 1..=200 {
    now = after(250ms * tick)
    view = View { level: rng.below(5), x: rng.below(333), y: rng.below(250), width: 9, height: 9 }
    reading.look_at(u32(tick), view, now)
    if tick <= 10 {
      clip.rectangles = List.filled_by(rng.below(9), _ => Rectangle {
        left: rng.below(234),
        top: rng.below(211),
        width: 1 + rng.below(100),
        height: 1 + rng.below(40),
      })

      reading.set_clip(u32(tick), clip, now)
    }

    for tile in reading.tiles_due(now) {
      expect tile.level == 4 or sent.has(tile.parent())
      expect view.shows(tile) or clip.rectangles.any(area => area.touches(tile))
      sent.add(tile)
      if rng.chance(0.5) { continue }
      held.add(tile)
      if rng.chance(0.5) { reading.acknowledge(tile, now) }
    }
  }

  for area in clip.rectangles {
    for row in area.top / 32..=(area.top + area.height - 1) / 32 {
      for column in area.left / 32..=(area.left + area.width - 1) / 32 {
        expect held.has(Tile { level: 0, column, row })
      }
    }
  }
}

// These are on a page of 9000 by 6500.
const one_line = View { level: 0, x: 3000, y: 3000, width: 1000, height: 100 }
const another_line = View { ..one_line, x: 6500, y: 5000 }
const full_screen = View { ..one_line, width: 1920, height: 1080 }

test "on a slow link, a move to another line is followed at once and without repeats" {
  (link, stay, limit) = each(
    (Link { kbits: 250, round_trip: 50ms }, 20s, 10.5s),
    (Link { kbits: 64, round_trip: 300ms }, 40s, 35s),
  )
  var trial = Trial(link, one_line)
  expect another_line.tiles(trial.reading.layout()).size == 195
  trial.wait(stay)
  trial.look_at(another_line)
  took = trial.sharpen()
  expect took.first <= 2s and took.all <= limit
  expect trial.has_few_repeats(since: stay)
}

test "on a fast link, a full screen is sharp in 4.7 seconds, or about 5 with losses" {
  link = Link { kbits: none, round_trip: 100ms }
  expect Trial(link, full_screen).sharpen().all <= 4.7s
  expect Trial(Link { ..link, loss_percent: 2 }, full_screen, seed: each(0, 1, 2, 3)).sharpen().all
    <= 5s
}

// From 64 to 2,032 kbit/s.
type Doublings = Int where 0 <= it <= 4
type SlowestKbits = Int where 64 <= it < 128
type RoundTripMillis = Int where 0 <= it <= 300
data SteadyLink { slowest: SlowestKbits, doublings: Doublings, round_trip: RoundTripMillis }

fn SteadyLink.link(self) -> Link {
  Link { kbits: @slowest << @doublings, round_trip: 1ms * @round_trip }
}

// The center is counted from the bottom right, where the tiles are smallest.
type Zoom = Int where 0 <= it <= 2
type LineHeight = Int where 1 <= it <= 100
data Look { level: Zoom, x: Coordinate, y: Coordinate, width: ScreenSide, height: LineHeight }

fn Look.on(self, layout: Layout, times_taller: Int = 1) -> View {
  View {
    level: min(@level, layout.top),
    x: layout.width - 1 - @x % layout.width,
    y: layout.height - 1 - @y % layout.height,
    width: @width,
    height: @height * times_taller,
  }
}

type StayMillis = Int where 0 <= it <= 5000
data Move { look: Look, waits_until_sharp: Bool, stay: StayMillis }
type Moves = List<Move> where it.size <= 5

// The trial has to be at least 15 seconds in.
fn expect_the_promises(take trial: Trial, moves: Moves, times_taller: Int = 1) {
  layout = trial.reading.layout()
  for move in moves {
    trial.look_at(move.look.on(layout, times_taller))

    // A copy shows what would happen if the reader waited.
    var patient = copy trial
    expect patient.sharpen().is_on_time()
    if move.waits_until_sharp { trial = patient }
    trial.wait(1ms * move.stay)
  }

  trial.wait(5s)
  expect trial.has_few_repeats(since: 15s)
}

test "on any steady link, views come promptly and few tiles come twice" (
  steady: SteadyLink,
  other_page: (Side, Side)?,
  first: Look,
  moves: Moves,
  declines_the_rest: Bool,
) {
  (width, height) = other_page else (9000, 6500)
  layout = Layout(width, height)
  var trial = Trial(steady.link(), first.on(layout), layout)
  trial.wait(15s)
  if declines_the_rest {
    trial.clip(nothing_more)
    trial.wait(10s)
  }

  expect_the_promises(trial, moves)
}

type FastKbits = Int where 2000 <= it <= 100_000
type LongRoundTripMillis = Int where 50 <= it <= 900
type LossPercent = Int where 0 <= it <= 30

test "a fast link keeps its room in flight and its quick retries, whatever it loses" (
  kbits: FastKbits?,
  round_trip: LongRoundTripMillis,
  loss_percent: LossPercent,
  seed: u64,
) {
  var trial =
    Trial(Link { kbits, round_trip: 1ms * round_trip, loss_percent }, full_screen, seed: seed)

  // The first 64 tiles do queue, which can take a long round trip past a second.
  longest_queue = if kbits is some(rate) { 8ms * 64 * 1084 / rate } else { 0s }
  limit = max(1s, 1ms * round_trip + longest_queue * 3 / 2)
  for _ in 0..500 {
    trial.wait(10ms)
    expect trial.reading.pace.has_room(63 * 1084) and trial.reading.pace.retry_after() <= limit
  }
}

type StallMillis = Int where 0 <= it <= 10_000

test "a slow link recovers from the repeats that a stalled reader sets off" (
  steady: SteadyLink,
  before: StayMillis,
  stall: StallMillis,
) {
  var trial = Trial(steady.link(), one_line)
  trial.wait(1ms * before)
  trial.stall(1ms * stall)
  trial.wait(45s)
  trial.look_at(View { ..another_line, y: 6400 })
  expect trial.sharpen().first <= 2s
  trial.wait(5s)
  expect trial.has_few_repeats(since: 1ms * before + 45s)
}

test "the pace follows a link that slows down and then speeds up" {
  var trial = Trial(Link { kbits: none, round_trip: 100ms }, one_line)
  trial.wait(2s)
  trial.link.kbits = 64
  trial.wait(15s)
  trial.look_at(another_line)
  expect trial.sharpen().first <= 2s and trial.has_few_repeats(since: 0s)

  // The view is sharp, so this is in spare time.
  trial.link = Link { kbits: none, round_trip: each(100ms, 600ms, 900ms) }
  trial.wait(trial.link.round_trip * 10 + 1s)
  expect trial.reading.flights.size == 32
}

test "a fast link isn't slowed by a stall, or by a longer route" {
  var trial = Trial(Link { kbits: none, round_trip: 100ms }, View { ..full_screen, height: 4000 })
  trial.wait(1s)
  if each(false, true) { trial.stall(each(0.9s, 2.9s)) } else { trial.link.round_trip = 900ms }
  for _ in 0..50 {
    trial.wait(100ms)
    expect trial.reading.flights.size >= 32
  }

  expect trial.reading.flights.size == 64
}

test "below the slowest link that's promised, the whole page still arrives" {
  layout = Layout(500, 400)
  var trial = Trial(Link { kbits: each(8, 16, 32), round_trip: 300ms }, corner, layout)
  trial.wait(10m)
  expect trial.arrivals.count(arrival => arrival.tile.level == 0 and not arrival.is_repeat)
    == 16 * 13
}

test "a late first acknowledgment doesn't hide a slow link's queue" {
  var trial = Trial(Link { kbits: 65, round_trip: 82ms }, one_line)
  trial.stall(868ms)
  trial.wait(2m)
  expect trial.has_few_repeats(since: 45s)
}

test "a run of tiny tiles along the page's edge doesn't let whole ones flood a slow link" {
  layout = each(Layout(9000, 6500), Layout(32_768, 4097))
  edge = View { level: 0, x: 0, y: layout.height - 1, width: 8192, height: 1 }
  var trial = Trial(Link { kbits: each(64, 128, 200), round_trip: 300ms }, edge, layout)
  for x in 4096..layout.width by 4096 {
    _ = trial.sharpen()
    trial.look_at(View { ..edge, x })
  }

  trial.wait(1s)
  trial.look_at(full_screen)
  trial.wait(0.5s)
  trial.look_at(View { ..one_line, x: 6500 })
  expect trial.sharpen().first <= 2s
}

const overview = View { level: 9, x: 0, y: 0, width: 1, height: 1 }

test "at 250 kbit/s, a clipped line takes about 90 seconds, and then the link is left idle" {
  var trial = Trial(Link { kbits: 250, round_trip: 50ms }, overview)
  trial.wait(50ms)
  baptism = Rectangle { left: 320, top: 4910, width: 8370, height: 210 }
  trial.clip(Clip { wants_rest: false, rectangles: [baptism] })
  trial.wait(92s)
  arrivals = trial.arrivals.size
  expect trial.arrivals.count(arrival => arrival.tile.level == 0 and not arrival.is_repeat) == 1834
  trial.wait(1m)
  expect trial.arrivals.size == arrivals and trial.has_few_repeats(since: 0s)
}

test "after an early clip, a move from the first large view is followed at once" {
  (kbits, limit) = each((64, 33s), (2000, 3s))
  var trial = Trial(Link { kbits, round_trip: 300ms }, overview)
  trial.clip(nothing_more)
  trial.wait(20s)
  expect trial.arrivals.size == 1
  trial.look_at(another_line)
  trial.wait(1s)
  trial.look_at(one_line)
  took = trial.sharpen()
  expect took.first <= 2s and took.all <= limit
  trial.look_at(full_screen)
  trial.wait(1s)
  trial.look_at(another_line)
  expect trial.sharpen().first <= 2s and trial.has_few_repeats(since: 0s)
}

// A clip's one rectangle, if it has any, is along the bottom edge, where the tiles are smallest.
type StripWidth = Int where 1 <= it <= 9000
type ClipMillis = Int where 0 <= it <= 4000
data Clipping { wants_rest: Bool, strip: (StripWidth, LineHeight)?, stay: ClipMillis }
type Clippings = List<Clipping> where it.size <= 3

fn Clipping.clip(self) -> Clip {
  (width, height) = @strip else return Clip { wants_rest: @wants_rest, rectangles: [] }
  strip = Rectangle { left: 9000 - width, top: 6500 - height, width, height }
  Clip { wants_rest: @wants_rest, rectangles: [strip] }
}

test "on any steady link, the promises hold whatever is clipped, and however late the link fills" (
  steady: SteadyLink,
  clippings: Clippings,
  moves: Moves,
) {
  var trial = Trial(steady.link(), overview)
  trial.clip(nothing_more)
  trial.wait(14s - 1ms * clippings.sum(clipping => clipping.stay))
  for clipping in clippings {
    trial.clip(clipping.clip())
    trial.wait(1ms * clipping.stay)
  }

  trial.look_at(full_screen)
  trial.wait(1s)
  expect_the_promises(trial, moves)
}

test "asking for the rest after all doesn't flood a slow link" {
  var trial = Trial(Link { kbits: 64, round_trip: 300ms }, overview)
  trial.clip(nothing_more)
  trial.wait(20s)
  trial.clip(everything())
  trial.wait(0.5s)
  trial.look_at(View { ..another_line, width: 1, height: 1 })
  expect trial.sharpen().is_on_time()
}

// A tile is always in flight, but none ever queues.
test "a trickle of tiles doesn't let the next large view flood a slow link" {
  var trial = Trial(Link { kbits: 64, round_trip: 300ms }, overview, Layout(16_384, 16_384))
  trial.clip(nothing_more)
  trial.wait(0.2s)
  for level in reverse 3..9 {
    side = 32 << level
    for column in 0..min(16_384 / side, 20) {
      trial.look_at(View { ..overview, level, x: side * column + side / 2, y: side / 2 })
      trial.wait(0.2s)
      expect not trial.reading.flights.is_empty()
    }
  }

  trial.wait(1s)
  trial.look_at(full_screen)
  trial.wait(1s)
  trial.look_at(another_line)
  expect trial.sharpen().first <= 2s
}

test "on a fast link, an early clip costs the first large view two round trips at most" {
  link = Link { kbits: each(none, 2000), round_trip: 300ms }
  var trial = Trial(link, overview)
  trial.clip(nothing_more)
  trial.wait(20s)
  trial.look_at(full_screen)
  expect trial.sharpen().all <= Trial(link, full_screen).sharpen().all + 600ms

  // What the link has been seen to carry is kept, however long it's idle.
  trial.wait(20s)
  expect trial.reading.pace.has_room(63 * 1084)
}

test "a clip that keeps the link busy leaves the pace alone" {
  var reading = start(corner)
  all = Rectangle { left: 0, top: 0, width: 1024, height: 1024 }
  reading.set_clip(1, each(everything(), Clip { wants_rest: false, rectangles: [all] }), after(0s))
  expect reading.tiles_due(after(0s)).size == 32
  reading.look_at(2, whole, after(1ms))
  expect reading.tiles_due(after(1ms)).size == 32
}

// Its tiles are small, so the limit of 64 in flight already takes up most of the time allowed.
test "a slow start is over soon enough for a view along the page's edge" {
  var trial = Trial(Link { kbits: each(1000, 1500, 2000, 2300), round_trip: 300ms }, overview)
  trial.clip(nothing_more)
  trial.wait(20s)
  trial.look_at(View { level: 0, x: 4500, y: 6499, width: 8192, height: 1 })
  took = trial.sharpen()
  expect took.all <= took.carrying * 5 / 4 + 2s
}

// From 2 Mbit/s to 1 Gbit/s.
type FastDoublings = Int where 5 <= it <= 13
type TimesTaller = Int where 1 <= it <= 20

test "on any fast link, large views and tiny tiles come promptly, with an early clip or without" (
  slowest: SlowestKbits,
  doublings: FastDoublings,
  round_trip: RoundTripMillis,
  has_a_thin_edge: Bool,
  declines_the_rest: Bool,
  moves: Moves,
  times_taller: TimesTaller,
) {
  layout = if has_a_thin_edge { Layout(8193, 2049) } else { Layout(9000, 2500) }
  link = Link { kbits: slowest << doublings, round_trip: 1ms * round_trip }
  var trial = Trial(link, overview, layout)
  if declines_the_rest { trial.clip(nothing_more) }
  trial.wait(15s)
  expect_the_promises(trial, moves, times_taller)
}

test "on a long, fast link, a view is promised a round trip for every 64 tiles" {
  link = Link { kbits: 100_000, round_trip: 300ms }
  var trial = Trial(link, overview)
  trial.clip(nothing_more)
  trial.wait(16s)
  trial.look_at(View { ..full_screen, width: 640, height: 320 })
  small = trial.sharpen()
  expect small.promised().ms() == 3945 and small.is_on_time() and small.all < 2.15s

  large = Trial(link, full_screen).sharpen()
  expect large.promised().ms() == 19_039 and large.is_on_time() and large.all <= 13.9s
}

test "a view of tiny tiles is on time, though the link could carry them much sooner" {
  var trial = Trial(
    Link { kbits: 1500, round_trip: 300ms },
    View { ..overview, level: 10 },
    Layout(28_673, 6145),
  )
  if each(false, true) { trial.clip(nothing_more) }
  trial.wait(16s)
  trial.look_at(View { level: 0, x: 14_000, y: 6144, width: 8192, height: 1 })
  expect trial.sharpen().is_on_time()
}
