// Readers who share an address, round after round. A test of how they share its time belongs here.
// Each job takes about as long as the real server's does, unless a test gives one time for all.
import net { fake_sender }
import ./caller
import ./clip { Clip }
import ./image { Image }
import ./layout { Side, Tile }
import ./rectangle { Rectangle }
import ./server { Page, Pages, Reader, Server }
import ./ticket { Issuer }
import ./view { ScreenSide, View }
import ./wire { Batch, Reply, Request }

// It only moves when it's told to, or by `next_job` once the server has started to time that.
shared type Stopwatch {
  time: MonotonicTime = MonotonicTime.distant_past() + 24h,
  next_job: Duration = 0s,
}

Stopwatch is Clock {
  fn now(self) -> Moment { Moment.epoch() }
  fn monotonic_micros(self) -> Int { (@time - MonotonicTime.distant_past()).micros() }

  fn monotonic(edit self) -> MonotonicTime {
    started = @time
    @time += replace(edit @next_job, 0s)
    started
  }
}

with Clock = Stopwatch {}

type Library { server: Server, every_job: Duration?, guests: List<Guest> = [], busy: Duration = 0s }

type Guest {
  reader: Reader,
  view: View,
  sequence: u32 = 0,
  has_a_new_view: Bool = false,
  had_a_turn: Bool = false,  // In the latest round.
  tiles: List<Tile> = [],    // What that brought.
}

const corner = View { level: 0, x: 0, y: 0, width: 1, height: 1 }

fn blank(width: Side, height: Side) -> Page {
  Page("1831", Image { width, height, pixels: List.filled(width * height, u8(0)) })
}

const tall_page: u16 = 1  // The costliest clips need it.
const wide_page: u16 = 2  // It has room for a line.
const tiny_page: u16 = 3  // It has five tiles.

fn Library.new(every_job: Duration? = none) -> Library {
  pages: Pages = [blank(1, 32_768), blank(1024, 256), blank(64, 64)]
  Library { server: Server(pages, Issuer([7; 16], Clock.time)), every_job }
}

// Returns whether the server did the job, which then took that long.
fn Library.has_done(edit self, cost: Duration) -> Bool {
  is_done = Clock.next_job == 0s
  if is_done { @busy += cost }
  Clock.next_job = 0s
  is_done
}

fn Library.ask(edit self, guest: Size, request: Request) -> Reply? {
  @server.handle(@guests[guest].reader.peer, request, Clock.time)
}

fn Library.open(edit self, guest: Size, page: u16) -> Reader {
  peer = fake_sender([10, 0, 0, 1], u16(guest + 1))
  some(:opened(ticket, _, _, _)) =
    @server.handle(peer, :open(page), Clock.time) else panic("the page didn't open")
  Reader { peer, ticket }
}

fn Library.admit(edit self, page: u16) -> Size {
  guest = @guests.size
  @guests.push(Guest { reader: @open(guest, page), view: corner })
  @look(guest, 1)
  guest
}

// Closes the page and opens it again. The next view starts a new reading.
fn Library.restart(edit self, guest: Size) {
  ticket = @guests[guest].reader.ticket
  _ = @ask(guest, :close(ticket))
  @guests[guest].reader = @open(guest, ticket.page)
}

fn Library.renew(edit self, guest: Size) {
  ticket = @guests[guest].reader.ticket
  fresh = @open(guest, ticket.page).ticket
  _ = @ask(guest, :renew(ticket, fresh))
}

// Moves the view to a square screen of that size.
fn Library.look(edit self, guest: Size, screen: ScreenSide) {
  edit it = @guests[guest]
  it.sequence += 1
  it.view = View { ..corner, y: it.sequence % 256, width: screen, height: screen }
  it.has_a_new_view = true
  @repeat_view(guest)
}

fn Library.repeat_view(edit self, guest: Size) {
  Guest { reader, sequence, view, .. } = @guests[guest]
  expect @ask(guest, :view(reader.ticket, sequence, view)) is none
}

fn Library.is_answered(edit self, guest: Size, sequence: Int, rectangles: [Rectangle]) -> Bool {
  micros = 1 + rectangles.sum(area => area.height / 10 + area.width * area.height / 8000)
  cost = @every_job else (1us * micros)
  Clock.next_job = cost
  clip = Clip { wants_rest: false, rectangles }
  reply = @ask(guest, :clip(@guests[guest].reader.ticket, u32(sequence), clip))
  has_checksums = reply is some(:clipped(_, _, _))
  expect @has_done(cost) == has_checksums
  has_checksums
}

// Lets that time go by, and then gives each guest its turn.
fn Library.round(edit self, after: Duration = 10ms) {
  Clock.time += after
  began = Clock.time
  for reader in @server.start_round(began) {
    at = @guests.find_where(guest => guest.reader == reader) else panic("a stranger is reading")
    Guest { view, has_a_new_view, .. } = @guests[at]
    planning = if has_a_new_view { 1us * (view.width * view.height / 13_000) } else { 0s }
    cost = @every_job else (5us + planning)
    Clock.next_job = cost
    batch = @server.tiles_due(reader, began, Clock.time)
    had_a_turn = @has_done(cost)
    edit guest = @guests[at]
    guest.had_a_turn = had_a_turn
    guest.has_a_new_view = has_a_new_view and not had_a_turn
    guest.tiles = if batch is some(sent) { tiles_in(sent) } else { [] }
  }
}

fn tiles_in(batch: Batch) -> List<Tile> {
  var tiles = List<Tile>(), at = 0
  for size in batch.sizes {
    datagram = batch.bytes[at..at + size]
    tiles.push(caller.piece(datagram[1..19], datagram).tile)
    at += size
  }

  tiles
}

test "a lost tile is sent again while an earlier reader is using up the source's share" {
  var library = Library(every_job: 1ms), batches = [0, 0]
  for _ in 0..2 { _ = library.admit(tiny_page) }
  deadline = Clock.time + 3.5s
  while Clock.time < deadline {
    library.round(after: 1ms)
    for i, guest in library.guests {
      if not guest.tiles.is_empty() { batches[i] += 1 }
    }
  }

  expect batches == [4, 4]
}

// A reader either stays for the whole page, or closes it and starts again before every turn.
type Patience = stays | restarts
type Crowd = List<Patience> where it.size <= 32
type JobMillis = Int where 5 <= it <= 100

test "every reader who stays gets the whole page, whatever others at its address do" (
  crowd: Crowd,
  job: JobMillis,
) {
  var library = Library(every_job: 1ms * job), batches = List.filled(crowd.size, 0)
  for _ in crowd { _ = library.admit(tiny_page) }

  // Each loses its first two batches. At a tenth of the time, this is a turn for everybody.
  one_turn_each = Duration.from_ms(10 * job * crowd.size)
  deadline = Clock.time + (one_turn_each + 1s) * 4
  while Clock.time < deadline {
    for guest, patience in crowd {
      if patience is :restarts { library.restart(guest) } else { library.renew(guest) }
      library.repeat_view(guest)
    }

    library.round(after: 1ms * job)
    for i, guest in library.guests {
      if guest.tiles.is_empty() { continue }
      expect guest.tiles.size == 5
      batches[i] += 1
    }
  }

  for i, patience in crowd {
    if patience is :stays { expect batches[i] >= 3 }
  }
}

// Each neighbor either keeps clipping, or only takes its turns.
type Neighbors = List<Bool> where it.size <= 8

test "a reader's clips are answered and its tiles come, whatever others at its address clip" (
  neighbors: Neighbors,
  job: JobMillis,
) {
  pixel = Rectangle { left: 63, top: 63, width: 1, height: 1 }
  var library = Library(every_job: 1ms * job)
  for _ in neighbors { _ = library.admit(tiny_page) }
  (me, began) = (library.admit(tiny_page), Clock.time)

  var answers = 0, batches = 0, next_clip = began, clipping = 0s
  while answers < 2 or batches < 2 {
    expect Clock.time - began < 59s
    for guest, clips in neighbors {
      if clips and library.is_answered(guest, 1, [pixel]) { clipping += 1ms * job }
    }

    if Clock.time >= next_clip {
      next_clip = Clock.time + 1s
      library.repeat_view(me)
      if library.is_answered(me, answers, [pixel]) { answers += 1 }
    }

    library.round()
    if not library.guests[me].tiles.is_empty() { batches += 1 }
  }

  expect clipping <= (Clock.time - began) / 10 + 1ms * job * (neighbors.size + 1) + 25ms
}

// Each doubling of a clip's rows or a screen's area is about as likely as any other.
type Doublings = Int where 0 <= it <= 13
type Rounds = Int where 1 <= it <= 10

fn strips(doublings: Doublings) -> List<Rectangle> {
  List.filled(8, Rectangle { left: 0, top: 0, width: 1, height: 4 << doublings })
}

fn screen(doublings: Doublings) -> ScreenSide { (8192 << doublings).isqrt() }

// What a neighbor does every few rounds. It acknowledges nothing.
data Habit { rounds: Rounds, restarts: Bool, view: Doublings?, clip: Doublings? }
type Habits = List<Habit> where 1 <= it.size <= 3

fn Library.pester(edit self, habits: Habits, round: Int) {
  for guest in 0..31 {
    habit = habits[guest % habits.size]
    if round % habit.rounds != 0 { continue }
    if habit.restarts { @restart(guest) }
    if habit.view is some(size) { @look(guest, screen(size)) } else { @repeat_view(guest) }
    if habit.clip is some(size) { _ = @is_answered(guest, round, strips(size)) }
  }
}

// The newcomer repeats itself every second. It has to get the answer to its clip, and that many
// tiles, within the limit.
fn expect_service(
  habits: Habits,
  page: u16,
  side: ScreenSide,
  rectangles: [Rectangle],
  tiles: Int,
  limit: Duration,
) {
  var library = Library(), round = 0
  began = Clock.time
  for _ in 0..31 { _ = library.admit(tall_page) }
  while Clock.time < began + 3s {
    round += 1
    library.pester(habits, round)
    library.round()
  }

  (me, deadline) = (library.admit(page), Clock.time + limit)
  library.look(me, side)
  var held = Set<Tile>(), is_answered = false, repeat_at = Clock.time
  while held.size < tiles or not is_answered {
    expect Clock.time < deadline
    round += 1
    library.pester(habits, round)
    if Clock.time >= repeat_at {
      library.repeat_view(me)
      is_answered = is_answered or library.is_answered(me, 1, rectangles)
      repeat_at += 1s
    }

    library.round()
    Guest { reader, tiles: arrived, .. } = library.guests[me]
    held.extend(arrived)
    _ = library.ask(me, :acknowledge(reader.ticket, arrived))
  }

  // The address gets a tenth of the time, and each of its readers may be one clip ahead of that.
  expect library.busy <= (Clock.time - began) / 10 + 32 * 27ms
}

fn expect_a_line(habits: Habits, limit: Duration) {
  line = Rectangle { left: 0, top: 0, width: 1000, height: 210 }
  tiles = 32 * 7 + 16 * 4 + 8 * 2 + 4 + 2 + 1
  expect_service(habits, wide_page, 1, [line], tiles, limit)
}

test "a rectangle of 1000 by 210 is saved within 20 seconds, whatever 31 neighbors do" (
  habits: Habits,
) {
  expect_a_line(habits, 20s)
}

test "that holds beside the greediest neighbors, and beside a mix of those with modest ones" {
  greedy = Habit { rounds: each(1, 5), restarts: each(false, true), view: 13, clip: 13 }
  size: Doublings = each(4..=13)
  expect_a_line([greedy, Habit { ..greedy, view: min(size + 3, 13), clip: size }], 20s)
}

test "a reader who asks for the most isn't shut out, whatever 31 neighbors do" (habits: Habits) {
  expect_service(habits, tall_page, 8192, strips(13), tiles: 200, limit: 45s)
}

type Dragging = List<Doublings> where 1 <= it.size <= 3
type ClipsPerRound = Int where 1 <= it <= 10
type IdleNeighbors = Int where 0 <= it <= 31
type MoveRound = Int where 0 <= it < 200

// The pace is tested on links, with a turn in every round. This shows that clips don't take any.
test "a reader's own clips cost it no turn, except for half a second after a move" (
  sizes: Dragging,
  rounds: Rounds,
  per_round: ClipsPerRound,
  neighbors: IdleNeighbors,
  move: (MoveRound, Doublings),
) {
  var library = Library(), sequence = 0, moved_at = Clock.time
  for _ in 0..=neighbors { _ = library.admit(tall_page) }
  library.round()
  for round in 0..300 {
    if round == move.0 {
      library.look(0, screen(move.1))
      moved_at = Clock.time
    }

    for _ in 0..if round % rounds == 0 { per_round } else { 0 } {
      sequence += 1
      _ = library.is_answered(0, sequence, strips(sizes[sequence % sizes.size]))
    }

    library.round()
    me = library.guests[0]
    expect me.had_a_turn or (me.has_a_new_view and Clock.time - moved_at <= 500ms)
  }

  // The dragging stops, and the last clip is repeated every second.
  deadline = Clock.time + 3s
  while not library.is_answered(0, sequence, strips(sizes[sequence % sizes.size])) {
    for _ in 0..100 { library.round() }
    expect Clock.time < deadline
  }
}
