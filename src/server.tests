// These cover what a scene can't: callers at many addresses, and what a request or a round does
// about a source's debt. How readers at one address fare over time is for src/crowd.tests.
import clock { FakeClock }
import net { fake_sender }
import tasks
import ./rectangle { Rectangle }

const corner = View { level: 0, x: 0, y: 0, width: 1, height: 1 }

// Its one page has five tiles.
fn start() -> Server {
  scan = Image { width: 64, height: 64, pixels: List.filled(64 * 64, u8(0)) }
  Server([Page("1831", scan)], Issuer([7; 16], Clock.monotonic()))
}

fn Server.visit(edit self, address: Str, port: u16 = 1) -> Reader {
  peer = fake_sender((addr.parse(address) else panic("not an address")).bytes(), port)
  some(:opened(ticket, _, _, _)) =
    @handle(peer, :open(1), Clock.monotonic()) else panic("page 1 didn't open")
  Reader { peer, ticket }
}

fn Server.look(edit self, reader: Reader) -> Reply? {
  @handle(reader.peer, :view(reader.ticket, 1, corner), Clock.monotonic())
}

fn Server.close(edit self, reader: Reader) {
  expect @handle(reader.peer, :close(reader.ticket), Clock.monotonic()) is none
}

fn Server.round(edit self, now: MonotonicTime) -> List<(Reader, Batch)> {
  var batches = List<(Reader, Batch)>()
  for reader in @start_round(now) {
    if @tiles_due(reader, now, now) is some(batch) { batches.push((reader, batch)) }
  }

  batches
}

fn Server.served(edit self) -> List<Reader> {
  @round(Clock.monotonic()).map(((reader, _)) => reader)
}

fn Server.holds_back(self, source: Source) -> Bool {
  not @throttle.is_within_share(source, Clock.monotonic())
}

test "an IPv6 /48 shares its 32 pages, and the next one has its own" {
  var server = start()
  for i in 0..=32 {
    reader = server.visit("2001:db8:1:{i}::1")
    expect server.look(reader) == if i < 32 { none } else { :refused(:busy, reader.ticket) }
  }

  expect server.look(server.visit("2001:db8:2::1")) is none
  expect server.served().size == 33
}

test "a view after a close starts the page afresh, but only within the ticket's 30 seconds" {
  var server = start()
  ann = server.visit("10.0.0.1")
  for pause in [29.9s, 0.1s] {
    expect server.look(ann) is none
    expect server.round(Clock.monotonic())[0].1.sizes.size == 5
    server.close(ann)
    _ = tasks.sleep(pause)
  }

  expect server.look(ann) == :refused(:bad_ticket, ann.ticket)
}

test "a source that's over its share waits for tiles, even of a new page, and nobody else does" {
  var server = start()
  (ann, bo) = (server.visit("10.0.0.1"), server.visit("10.0.0.2"))
  for reader in [ann, bo] { _ = server.look(reader) }
  now = Clock.monotonic()
  server.throttle.charge(:v4(0x0a00_0001), :express, now, now + 100ms)

  cy = server.visit("10.0.0.1", port: 2)
  expect server.look(cy) is none
  expect server.served() == [bo]
  _ = tasks.sleep(750ms)
  expect server.served() == [ann, cy]
}

test "while large jobs have a source over its share, only a large new view waits for tiles" {
  var server = start()
  (ann, bo) = (server.visit("10.0.0.1"), server.visit("10.0.0.1", port: 2))
  now = Clock.monotonic()
  for (reader, height) in [(ann, 2049), (bo, 2048)] {
    _ = server.handle(
      reader.peer,
      :view(reader.ticket, 1, View { ..corner, width: 2048, height }),
      now,
    )
  }

  server.throttle.charge(:v4(0x0a00_0001), :main, now, now + 100ms)
  expect server.served() == [bo]
  _ = tasks.sleep(750ms)
  expect server.served() == [ann]

  // Once it's planned, its turns are small.
  _ = tasks.sleep(1s)
  server.throttle.charge(:v4(0x0a00_0001), :main, Clock.monotonic(), Clock.monotonic() + 100ms)
  expect server.holds_back(:v4(0x0a00_0001)) and server.served().has(ann)
}

// Each reading of this clock is 100 ms after the last, so any work is more than a source's share.
test "choosing a page's tiles counts toward the source's share"
    with Clock = FakeClock { step: 100 } {
  var server = start()
  ann = server.visit("10.0.0.1")
  _ = server.look(ann)
  expect not server.holds_back(:v4(0x0a00_0001))
  expect server.served() == [ann]

  // A debt outlasts the reading, but takes no memory once it's paid.
  server.close(ann)
  expect server.holds_back(:v4(0x0a00_0001))
  _ = server.round(Clock.monotonic() + 2s)
  expect server.throttle.in_debt_until.is_empty()
}

// Linux delivers such a datagram, and std gives its sender no address.
test "a request from port 0 of the address :: is ignored" {
  var server = start()
  ann = server.visit("10.0.0.1")
  _ = server.look(ann)
  request: Request = each(:open(1), :view(ann.ticket, 2, corner), :close(ann.ticket))
  expect server.handle(fake_sender([u8(0); 16], 0), request, Clock.monotonic()) is none
  expect server.served() == [ann]
}

test "a reader can start while a neighbor is using up their source's share" {
  var server = start()
  bo = server.visit("10.0.0.1")
  for _ in 0..40 {
    now = Clock.monotonic()
    server.throttle.charge(:v4(0x0a00_0001), :main, now, now + 100ms)
    expect server.look(bo) is none
    _ = tasks.sleep(1s)
  }

  expect server.served() == [bo]
}

// It clips the one pixel, and leaves out the rest.
fn Server.is_answered(edit self, reader: Reader, sequence: u32, now: MonotonicTime) -> Bool {
  pixel = Rectangle { left: 63, top: 63, width: 1, height: 1 }
  clip = Clip { wants_rest: false, rectangles: [pixel] }
  @handle(reader.peer, :clip(reader.ticket, sequence, clip), now) is some(:clipped(_, _, _))
}

test "checksums count toward the source's share, and then only its own clips are ignored"
    with Clock = FakeClock { step: 100 } {
  var server = start()
  (ann, bo) = (server.visit("10.0.0.1"), server.visit("10.0.0.2"))
  for reader in [ann, bo] { _ = server.look(reader) }
  expect server.is_answered(ann, 1, Clock.monotonic()) and server.holds_back(:v4(0x0a00_0001))

  // It's small, so another can take the express lane.
  expect server.is_answered(ann, 1, Clock.monotonic())
  now = Clock.monotonic()
  expect not server.is_answered(ann, 2, now) and server.is_answered(bo, 1, now)
  expect server.handle(ann.peer, :clip(ann.ticket, 2, none), now) == :refused(:bad_clip, ann.ticket)

  // Nor does starting again get around it.
  server.close(ann)
  expect server.handle(ann.peer, :view(ann.ticket, 1, corner), now) is none
  expect not server.is_answered(ann, 1, now) and server.is_answered(ann, 1, now + 2s)
}

test "a burst of clips is answered in full while the source is within its share" {
  var server = start()
  ann = server.visit("10.0.0.1")
  _ = server.look(ann)
  for sequence in 0..20 {
    expect server.is_answered(ann, u32(sequence), Clock.monotonic())
  }
}

test "a reading holds one place, whether it's renewed or has lapsed" {
  var server = start()
  ann = server.visit("10.0.0.1")
  _ = server.look(ann)
  _ = tasks.sleep(40s)
  fresh = server.visit("10.0.0.1").ticket
  if each(false, true) {
    _ = server.handle(ann.peer, :renew(ann.ticket, fresh), Clock.monotonic())
  }

  _ = server.look(ann)
  _ = tasks.sleep(40s)
  server.forget_silent_readers(Clock.monotonic())
  expect server.sessions.keys() == [ann]
}

type Port = u16 where 1 <= it <= 2
type Seconds = Int where 0 <= it <= 35

// A ticket is picked by how many have been issued since.
type Deed = open(Port) | renew(Port, u8) | look | wait(Seconds)

test "tiles go to a reader just while the newest ticket that it has shown is under a minute old" (
  deeds: List<Deed>,
) {
  var server = start()
  ann = server.visit("10.0.0.1")
  _ = server.look(ann)
  var newest = Clock.monotonic()
  var issued: List<(Reader, MonotonicTime)> = [(ann, newest)]
  for deed in deeds {
    now = Clock.monotonic()
    match deed {
      :open(port) => issued.push((server.visit("10.0.0.1", port), now))
      :renew(port, back) => {
        (owner, at) = issued[issued.size - 1 - back % issued.size]
        peer = server.visit("10.0.0.1", port).peer
        expect server.handle(peer, :renew(ann.ticket, owner.ticket), now) is none
        if port == 1 and owner.peer == peer and now - at < 30s { newest = max(newest, at) }
      }
      :look => {
        expect server.look(ann)
          == if now - newest < 1m { none } else { :refused(:renew, ann.ticket) }
      }
      :wait(seconds) => _ = tasks.sleep(1s * seconds)
    }

    // She acknowledges a tile that the page lacks, so she's heard and all five are always due.
    _ = tasks.sleep(1s)
    later = Clock.monotonic()
    _ = server.handle(
      ann.peer,
      :acknowledge(ann.ticket, [Tile { level: 9, column: 0, row: 0 }]),
      later,
    )
    expect server.served().has(ann) == (later - newest < 1m)
  }
}
