// These tests run the real main on a simulated network and clock.
import crc
import server/scenarios { checkpoint, send_sigterm, wait }
import ./caller { Piece }
import ./layout { Tile }
import ./scene {
  Post, Register, Visit, at, bottom_right, full_page, overview, small_register, top_left, visit,
  whole_page, with_server,
}
import ./view { View }

with scenarios

test "opening a page gives a ticket, a size and a checksum, in no more bytes than were sent" {
  with_server(small_register, () => {
    [reply] = visit().ask(caller.open(2)) else panic("an open gets one reply")
    checksum = crc.crc32(0, register.scan(2, 200, 150).pixels)
    expect reply == caller.with_checksum(concat([
      [0x81, 0, 2],
      reply[3..19],
      [0, 2, 0, 200, 0, 150],
      checksum.be_bytes(),
    ]))
    expect reply.size <= caller.open(2).size
  })
}

test "a page that the register lacks is refused" {
  with_server(small_register, () => {
    expect visit().ask(caller.open(each(0, 3, 65_535))) == [caller.refused(1)]
  })
}

test "a datagram that isn't a request gets no reply" {
  with_server(small_register, () => {
    ann = visit()
    expect ann.ask("hello").is_empty()
    expect ann.ask(caller.refused(1)).is_empty()
    expect ann.ask(List.filled(2000, u8(1))).is_empty()
    expect not ann.ask(caller.open(1)).is_empty()
  })
}

test "the server stops at once when it's told to" {
  with_server(small_register, () => {
    since = checkpoint()
    send_sigterm()
    expect since.exit_codes() == [0] and checkpoint().at - since.at < 1000
  })
}

test "a register that's too large is refused at the start" {
  scenarios.run(main, autostart: false, () => {
    size = each("--width 32769", "--height 0", "--pages 2 --width 32768 --height 32768")
    expect scenarios.run_command("--listen 127.0.0.1:8090 {size}").exit_code == 2
  })
}

test "a view brings a rough picture, then its detail, and then the rest of the page" {
  with_server(small_register, () => {
    tiles = visit().look_at(1, bottom_right)
    expect tiles[..5] == [at(3, 0, 0), at(2, 1, 1), at(1, 3, 2), at(0, 6, 4), at(2, 0, 0)]
    expect tiles.size == 32
  })
}

test "after a pan, the new view goes ahead of the old one's retries" {
  with_server(small_register, () => {
    ann = visit()
    lost = ann.look_at(1, top_left)
    expect ann.look_at(2, bottom_right) == [at(0, 6, 4)]
    expect ann.exchange(caller.acknowledge(ann.ticket, [at(3, 0, 0), at(0, 6, 4)])).size == 1

    retries = ann.retries()
    expect retries[..3] == [at(2, 1, 1), at(1, 3, 2), at(0, 0, 0)]
    expect lost.has(at(1, 0, 0)) and not retries.has(at(1, 0, 0))
  })
}

test "a lost tile is sent again on time, whenever the server last heard anything" {
  with_server(small_register, () => {
    (ann, bo) = (visit(), visit())
    since = checkpoint()
    _ = ann.look_at(1, top_left)
    wait(each(100ms, 430ms, 770ms))
    expect bo.ask("hello").is_empty()
    expect ann.next_piece(limit: 2s).tile == at(3, 0, 0)
    expect 1000 <= checkpoint().at - since.at < 1100
  })
}

test "a view that's waiting behind an acknowledgment takes effect before more tiles go out" {
  with_server(small_register, () => {
    ann = visit()
    tiles = ann.look_at(1, top_left)
    expect tiles.size == 32
    ann.send_together(
      caller.acknowledge(ann.ticket, tiles),
      caller.view(ann.ticket, 2, bottom_right),
    )
    expect ann.next_piece().tile == at(0, 6, 4)
  })
}

test "a view that's off the page is refused, whether or not it's the first" {
  with_server(small_register, () => {
    ann = visit()
    if each(false, true) { _ = ann.look_at(1, top_left) }
    view =
      each(View { ..top_left, x: 200 }, View { ..top_left, y: 150 }, View { ..top_left, level: 4 })
    expect ann.ask(caller.view(ann.ticket, 2, view)) == [caller.refused(3, ann.ticket)]
  })
}

test "a refused view leaves the previous one in force, and doesn't use up its number" {
  with_server(small_register, () => {
    ann = visit()
    tiles = ann.look_at(1, top_left)
    view = each(
      View { ..bottom_right, x: 200 },
      View { ..bottom_right, y: 150 },
      View { ..bottom_right, level: 4 },
    )
    expect ann.ask(caller.view(ann.ticket, 9, view)) == [caller.refused(3, ann.ticket)]
    expect ann.burst().is_empty()
    expect ann.retries()[..4] == tiles[..4]
    expect ann.look_at(2, bottom_right) == [at(2, 1, 1), at(1, 3, 2), at(0, 6, 4)]
  })
}

test "somebody else's ticket brings no tiles, and doesn't disturb its owner" {
  with_server(small_register, () => {
    (ann, bo) = (visit(), visit())
    tiles = ann.look_at(1, top_left)
    expect bo.ask(caller.view(ann.ticket, 2, bottom_right)) == [caller.refused(2, ann.ticket)]
    expect bo.ask(caller.acknowledge(ann.ticket, tiles)).is_empty()
    expect ann.burst().is_empty()
  })
}

test "a ticket is no good after a restart, since each run has a secret of its own" {
  with_server(small_register, () => {
    var ann = visit()
    scenarios.kill()
    scenarios.start([])
    expect ann.ask(caller.view(ann.ticket, 1, top_left)) == [caller.refused(2, ann.ticket)]
    ann.ticket = ann.open()
    expect ann.look_at(1, top_left).size == 32
  })
}

test "a ticket with any byte changed is refused, whether or not its reading has begun" {
  with_server(small_register, () => {
    ann = visit()
    if each(false, true) { _ = ann.look_at(1, top_left) }
    for i in 0..18 {
      var forged = copy ann.ticket
      forged[i] ^= 3  // In the page's number, this turns 1 into 2.
      expect ann.ask(caller.view(forged, 2, bottom_right)) == [caller.refused(2, forged)]
    }
  })
}

test "closing stops the tiles, but only if the reader asks for it" {
  with_server(small_register, () => {
    (ann, bo) = (visit(), visit())
    _ = ann.look_at(1, top_left)
    expect bo.ask(caller.close(ann.ticket)).is_empty()
    expect not ann.retries().is_empty()
    expect ann.exchange(caller.close(ann.ticket), limit: 10s).is_empty()
  })
}

test "a view, an acknowledgment, a clip or a close with a wrong checksum changes nothing" {
  with_server(small_register, () => {
    ann = visit()
    tiles = ann.look_at(1, top_left)
    var datagram = each(
      caller.view(ann.ticket, 2, bottom_right),
      caller.acknowledge(ann.ticket, tiles),
      caller.clip(ann.ticket, 1, 0, []),
      caller.close(ann.ticket),
    )
    last = datagram.size - 1
    datagram[last] ^= 1
    expect ann.exchange(datagram).is_empty()
    expect ann.retries()[..4] == tiles[..4]
  })
}

test "a silent reader is remembered for a minute, and then has to start again" {
  with_server(small_register, () => {
    var ann = visit()
    _ = ann.exchange(caller.acknowledge(ann.ticket, ann.look_at(1, top_left)))
    wait(58s)
    _ = ann.burst()
    expect ann.look_at(1, top_left)[0].level == 0

    wait(61s)
    _ = ann.burst()
    expect ann.ask(caller.view(ann.ticket, 1, top_left)) == [caller.refused(2, ann.ticket)]
    ann.ticket = ann.open()
    expect ann.look_at(1, top_left)[0] == at(3, 0, 0)
  })
}

test "a reader who only acknowledges tiles isn't taken to be silent" {
  with_server(small_register, () => {
    ann = visit()
    tiles = ann.look_at(1, whole_page)
    for i, tile in tiles[..18] {
      // It answers the fourth retry at once, since a late answer would slow the pace.
      for _ in 0..4 { expect ann.retries() == tiles[i..] }
      _ = ann.exchange(caller.acknowledge(ann.ticket, [tile]))
      _ = ann.exchange(caller.renew(ann.ticket, ann.open()))
    }

    expect ann.retries() == tiles[18..]
  })
}

test "one address can have 32 pages open, and closing one makes room" {
  with_server(small_register, () => {
    neighbors = List.filled_by(32, _ => visit())
    for neighbor in neighbors { expect not neighbor.look_at(1, top_left).is_empty() }

    ann = visit()
    expect ann.ask(caller.view(ann.ticket, 1, top_left)) == [caller.refused(4, ann.ticket)]
    neighbors[0].send(caller.close(neighbors[0].ticket))
    expect ann.look_at(1, top_left).size == 32
  })
}

// Puts the page together as a reader would, but loses every third tile and every fourth reply.
fn Visit.save(self, view: View) -> List<u8> {
  var pixels = List.filled(200 * 150, u8(0)), finest = Set<Tile>(), count = 0
  @send(caller.view(@ticket, 1, view))
  while finest.size < 7 * 5 {
    piece = @next_piece(limit: 1.1s)
    count += 1
    if count % 3 == 0 { continue }
    if count % 4 != 0 { @send(caller.acknowledge(@ticket, [piece.tile])) }
    if piece.tile.level > 0 { continue }

    finest.add(piece.tile)
    for i, pixel in piece.pixels {
      (x, y) = (piece.tile.column * 32 + i % piece.width, piece.tile.row * 32 + i / piece.width)
      pixels[y * 200 + x] = pixel
    }
  }

  pixels
}

test "readers on a lossy network each save their own page exactly, at the same time" {
  scans = [1, 2].map(page => register.scan(u16(page), 200, 150).pixels)
  with_server(small_register, () => {
    saved = tasks.all(() => visit().save(top_left), () => visit(2).save(bottom_right))
    expect saved.0 == scans[0] and saved.1 == scans[1]
  })
}

type RequestKind = u8 where it <= 7

test "no well-sealed nonsense stops the server" (requests: List<(RequestKind, List<u8>)>) {
  with_server(small_register, () => {
    ann = visit()
    _ = ann.look_at(1, top_left)
    for (kind, fields) in requests {
      size = match kind {
        2 => 13
        5 => 18
        6 => 5 + fields.size / 16 * 8
        else => fields.size / 5 * 5
      }

      ann.send(caller.with_checksum(concat([[kind], ann.ticket, fields.first_items(size)])))
      _ = ann.listen(until: ann.time() + 10ms)
    }

    expect visit().look_at(1, top_left).size == 32
  })
}

// A pixel of any level of a page, worked out from the scan's pixels as NOTES.md describes.
fn expected_pixel(scan: [u8], level: Int, x: Int, y: Int) -> Int {
  if level == 0 { return scan[y * 200 + x] }
  (width, height) = (200.ceil_div(1 << (level - 1)), 150.ceil_div(1 << (level - 1)))
  sum = [(0, 0), (1, 0), (0, 1), (1, 1)].sum(((dx, dy)) => {
    expected_pixel(scan, level - 1, min(2 * x + dx, width - 1), min(2 * y + dy, height - 1))
  })

  (sum + 2) / 4
}

fn expected_piece(scan: [u8], tile: Tile) -> Piece {
  (left, top) = (tile.column * 32, tile.row * 32)
  width = min(32, 200.ceil_div(1 << tile.level) - left)
  height = min(32, 150.ceil_div(1 << tile.level) - top)
  pixels = List.filled_by(width * height, i => {
    u8(expected_pixel(scan, tile.level, left + i % width, top + i / width))
  })

  Piece { tile, width, pixels }
}

test "every tile of every level arrives with its own size and pixels" {
  page: u16 = each(1, 2)
  scan = register.scan(page, 200, 150).pixels
  with_server(small_register, () => {
    ann = visit(page)
    ann.send(caller.view(ann.ticket, 1, whole_page))
    pieces = ann.burst()
    expect Set.of(pieces.map(piece => piece.tile)).size == 1 + 2 * 2 + 4 * 3 + 7 * 5
    for piece in pieces { expect piece == expected_piece(scan, piece.tile) }
  })
}

test "a clip is answered with its own page's checksums, and then only its tiles come" {
  page: u16 = each(1, 2)
  scan = register.scan(page, 200, 150)
  checksums = [scan.cropped(190, 140, 10, 10), scan.cropped(150, 149, 50, 1)].map(
    picture => crc.crc32(0, picture.pixels)
  )
  with_server(small_register, () => {
    ann = visit(page)
    tiles = ann.look_at(1, top_left)
    clip = caller.clip(ann.ticket, 0, 0, [[190, 140, 10, 10], [150, 149, 50, 1]])
    expect ann.ask(clip) == [caller.clipped(ann.ticket, 0, checksums)]
    expect ann.exchange(caller.acknowledge(ann.ticket, tiles))
      == [at(0, 5, 4), at(0, 6, 4), at(0, 4, 4)]
  })
}

test "only a clip that's answered with checksums ends a silence" {
  with_server(small_register, () => {
    ann = visit()
    _ = ann.look_at(1, top_left)
    expect ann.ask(caller.clip(ann.ticket, 2, 0, [])) == [caller.clipped(ann.ticket, 2, [])]
    wait(6s)
    _ = ann.burst()

    expect ann.ask(caller.clip(ann.ticket, 1, 0, [])).is_empty()
    expect ann.ask(caller.clip(ann.ticket, 3, 2, [])) == [caller.refused(6, ann.ticket)]
    expect ann.retries().is_empty()
    ann.send(caller.clip(ann.ticket, 2, 0, []))
    expect ann.next_datagram(limit: 10ms) == caller.clipped(ann.ticket, 2, [])
    expect ann.retries() == [at(3, 0, 0), at(2, 0, 0), at(1, 0, 0), at(0, 0, 0)]
  })
}

test "views alone bring tiles for 60 seconds, then refusals, and then the reading is forgotten" {
  with_server(small_register, () => {
    ann = visit()
    for second in 0..=120 by 5 {
      post = ann.watch(until: 1s * second + 5s)
      expect post.tiles.is_empty() == (second >= 60)
      if second < 60 { expect post.others.is_empty() }
      if 60 <= second <= 110 { expect post.others == [caller.refused(5, ann.ticket)] }
      if second == 120 { expect post.others == [caller.refused(2, ann.ticket)] }
    }

    expect caller.refused(5, ann.ticket).size == 24
  })
}

test "acknowledgments keep a lapsed reading's place, but bring it no tiles" {
  with_server(small_register, () => {
    ann = visit()
    for second in 0..=130 by 5 {
      ann.send(caller.acknowledge(ann.ticket, [at(3, 0, 0)]))
      post = ann.watch(until: 1s * second + 5s)
      expect post.tiles.is_empty() == (second >= 60)
      expect post.others == if second < 60 { [] } else { [caller.refused(5, ann.ticket)] }
    }
  })
}

// Repeats its view every second.
fn Visit.stay(self, until: Duration) -> Post {
  var post = Post {}
  while @time() < until {
    more = @watch(until: min(@time() + 1s, until))
    post.tiles.append(more.tiles)
    post.others.append(more.others)
  }

  post
}

test "a renewal puts off the lapse, and one with an older ticket doesn't bring it back" {
  with_server(small_register, () => {
    ann = visit()
    _ = ann.stay(until: 30s)
    older = ann.open()
    _ = ann.stay(until: 40s)
    newer = ann.open()
    _ = ann.stay(until: 45s)
    ann.send(caller.renew(ann.ticket, newer))
    expect ann.stay(until: 50s).others.is_empty()
    ann.send(caller.renew(ann.ticket, older))
    expect ann.stay(until: 99s).others.is_empty()
    expect not ann.stay(until: 100s).tiles.is_empty()
    expect ann.stay(until: 110s).tiles.is_empty()
  })
}

test "a renewal revives a lapsed reading with nothing lost" {
  with_server(small_register, () => {
    ann = visit()
    _ = ann.stay(until: 59s)
    held = [at(3, 0, 0), at(1, 3, 2), at(0, 0, 0)]
    ann.send(caller.acknowledge(ann.ticket, held))
    _ = ann.listen(until: 70s)

    ann.send(caller.view(ann.ticket, 2, bottom_right))
    ann.send(caller.view(ann.ticket, 3, View { ..bottom_right, x: 200 }))
    refusals = [caller.refused(5, ann.ticket), caller.refused(3, ann.ticket)]
    expect ann.listen(until: 70.1s) == Post { others: refusals }

    // It hasn't spoken since 59 seconds, and a renewal doesn't count.
    ann.send(caller.renew(ann.ticket, ann.open()))
    expect ann.listen(until: 70.2s) == Post {}
    ann.send(caller.view(ann.ticket, 2, bottom_right))
    tiles = ann.listen(until: 70.21s).tiles
    expect tiles[..3] == [at(2, 1, 1), at(0, 6, 4), at(0, 1, 0)]
    expect tiles.all(tile => not held.has(tile))
  })
}

type Flaw = other_page | other_port | too_old | bad_seal | other_sender | bad_checksum | too_long

test "a renewal with any flaw is ignored" {
  with_server(small_register, () => {
    (ann, bo) = (visit(), visit())
    _ = ann.stay(until: 20s)
    too_old = ann.open()
    _ = ann.stay(until: 50s)
    var fresh = ann.open()
    good = caller.renew(ann.ticket, fresh)
    fresh[17] ^= 1
    match each(Flaw.all) {
      :other_page => ann.send(caller.renew(ann.ticket, ann.open(page: 2)))
      :other_port => ann.send(caller.renew(ann.ticket, bo.open()))
      :too_old => ann.send(caller.renew(ann.ticket, too_old))
      :bad_seal => ann.send(caller.renew(ann.ticket, fresh))
      :other_sender => bo.send(good)
      :bad_checksum => ann.send(concat([good[..40], [good[40] ^ 1]]))
      :too_long => ann.send(caller.with_checksum(concat([good[..37], [0]])))
    }

    expect ann.stay(until: 59.9s).others.is_empty()
    expect bo.listen(until: 60s) == Post {}
    _ = ann.listen(until: 60.1s)
    expect ann.watch(until: 65s) == Post { others: [caller.refused(5, ann.ticket)] }
  })
}

test "tiles that a lapse holds back during a round don't count as sent" {
  var server = Server([draw_page(1, 200, 150)], Issuer([7; 16], Clock.monotonic()))
  peer = net.fake_sender([10, 0, 0, 1], 1)
  start = Clock.monotonic()
  some(:opened(ticket, _, _, _)) = server.handle(peer, :open(1), start) else panic("it didn't open")
  for time in [0s, 59s] {
    _ = server.handle(peer, :view(ticket, 1, top_left), start + time)
  }

  socket = net.listen_udp("127.0.0.1", 8090)
  round = each(0.9s, 1s)
  _ = tasks.sleep(59s + round)
  send_tiles(socket, edit server, start + 59s)
  expect Udp.reply_all.calls.size == if round < 1s { 1 } else { 0 }

  // Either way, the reader is sent one batch, which starts from the top.
  now = Clock.monotonic()
  some(:opened(fresh, _, _, _)) = server.handle(peer, :open(1), now) else panic("it didn't open")
  _ = server.handle(peer, :renew(ticket, fresh), now)
  send_tiles(socket, edit server, start + 59s)
  expect Udp.reply_all.calls.size == 1
  expect Udp.reply_all.calls[0].args.bytes[19..24] == [3, 0, 0, 0, 0]
}

// The socket's buffer is the link's queue, which the reader empties at 64 kbit/s. It acknowledges
// the next tile, and renews with any fresh ticket that comes first.
fn Visit.take_slowly(self) -> Tile {
  loop {
    datagram = @next_datagram()
    _ = tasks.sleep(8ms * (datagram.size + 28) / 64)
    if datagram[0] == 0x81 {
      @send(caller.renew(@ticket, datagram[1..19]))
      continue
    }

    tile = caller.piece(@ticket, datagram).tile
    @send(caller.acknowledge(@ticket, [tile]))
    return tile
  }
}

test "a reader who stays and renews gets the whole page over a slow link, coarse tiles first" {
  with_server(Register { pages: 1, width: 900, height: 650 }, () => {
    ann = visit()
    var held = Set<Tile>(), next_open = 20s
    ann.send(caller.view(ann.ticket, 1, top_left))
    while held.count(tile => tile.level == 0) < 29 * 21 {
      if ann.time() >= next_open {
        ann.send(caller.open(1))
        next_open += 20s
      }

      tile = ann.take_slowly()
      expect held.add(tile) and (tile.level == 5 or held.has(tile.parent()))
    }

    expect 100s < ann.time() < 110s
  })
}

fn register_of(pages: Int) -> Register { Register { pages, width: 100, height: 100 } }

fn expect_contents(request: [u8], size: Int, answer: List<u8>) {
  expect visit().ask(request) == [answer] and answer.size == size
}

test "the contents list each page's year, whatever the padding, and stop at the register's end" {
  with_server(register_of(4), () => {
    all = caller.listed(4, 1, [1831, 1832, 1833, 1834])
    expect all.be32(181) == 0x8047_e11c
    expect_contents(caller.contents(1, 4, 200), 185, all)
    expect_contents(caller.contents(1, 4, 200, padding: 0xff), 185, all)
    expect_contents(caller.contents(3, 1, 100), 53, caller.listed(4, 3, [1833]))
    expect_contents(caller.contents(3, 255, 1200), 97, caller.listed(4, 3, [1833, 1834]))
  })
}

test "a long register's contents come a datagram at a time" {
  with_server(register_of(60), () => {
    years = List.filled_by(27, i => 1831 + i)
    expect_contents(caller.contents(1, 255, 1200), 1197, caller.listed(60, 1, years))
    expect_contents(caller.contents(55, 255, 1200), 273, caller.listed(60, 55, years[4..10]))
    expect_contents(caller.contents(49, 3, 1200), 141, caller.listed(60, 49, [1879, 1830, 1831]))
  })
}

test "contents from a page that the register lacks are refused, and a malformed request is ignored" {
  with_server(register_of(4), () => {
    for size in [8, 200] {
      expect_contents(caller.contents(0, 1, size), 6, caller.refused(1))
      expect_contents(caller.contents(5, 1, size), 6, caller.refused(1))
      expect_contents(caller.contents(65_535, 255, size), 6, caller.refused(1))
    }

    var damaged = caller.contents(1, 1, 200)
    damaged[199] ^= 1
    for request in [caller.contents(1, 0, 200), caller.contents(5, 0, 200), damaged] {
      expect visit().ask(request).is_empty()
    }
  })
}

test "the contents are always shorter than the request, and no heading is cut short for that" {
  years = [1831, 1832, 1833, 1834]
  with_server(register_of(4), () => {
    for size in [8, 9] { expect visit().ask(caller.contents(1, 4, size)).is_empty() }
    for (size, count) in [(10, 0), (53, 0), (54, 1), (97, 1), (98, 2), (185, 3), (186, 4)] {
      expect visit().ask(caller.contents(1, 4, size)) == [caller.listed(4, 1, years[..count])]
    }
  })
}

test "asking for the contents doesn't count as speaking" {
  with_server(register_of(4), () => {
    ann = visit()
    expect not ann.watch(until: 1s).tiles.is_empty()
    for second in 1..10 {
      ann.send(caller.contents(1, 4, 200))
      post = ann.listen(until: 1s * second + 1s)
      expect post.others == [caller.listed(4, 1, [1831, 1832, 1833, 1834])]
      expect post.tiles.is_empty() == (second >= 5)
    }
  })
}

const baptism: [u16; 4] = [320, 4910, 8370, 210]
const last_pixel: [u16; 4] = [8999, 6499, 1, 1]

// A reader who has the overview's 32 tiles, and hasn't acknowledged them.
fn arrive() -> (Visit, List<Tile>) {
  ann = visit()
  first = ann.watch(until: 1ms, overview).tiles
  expect first.size == 32 and first[31] == at(5, 2, 0)
  (ann, first)
}

fn Visit.clip(self, sequence: u32, rest: u8, rectangles: [[u16; 4]], checksums: [u32]) {
  expect @ask(caller.clip(@ticket, sequence, rest, rectangles))
    == [caller.clipped(@ticket, sequence, checksums)]
}

// Acknowledges those tiles and each that follows, except that the `lost` ones are missed the first
// time. Returns all that were sent before there's a pause of that long.
fn Visit.drain(self, held: [Tile], lost: [Tile] = [], pause: Duration = 3s) -> List<Tile> {
  var tiles = List<Tile>()
  @send(caller.acknowledge(@ticket, held))
  loop {
    datagram = @receive(pause) else return tiles
    tile = caller.piece(@ticket, datagram).tile
    if not lost.has(tile) or tiles.has(tile) { @send(caller.acknowledge(@ticket, [tile])) }
    tiles.push(tile)
  }
}

fn expect_the_baptism(tiles: [Tile]) {
  expect tiles.size == 2549 and tiles.count(tile => tile.level == 0) == 1834
  expect tiles[0] == at(5, 0, 4) and tiles[2548] == at(0, 271, 159)
  for i in 1..tiles.size { expect tiles[i - 1].is_before(tiles[i]) }
}

test "a clipped line brings just its own tiles, after those of a new view" {
  with_server(full_page, () => {
    for views in [false, true] {
      (ann, first) = arrive()
      expect caller.clip(ann.ticket, 1, 0, [baptism]).size == 36
      expect caller.clipped(ann.ticket, 1, [0xe6a9_67d3]).size == 31
      ann.clip(1, 0, [baptism], [0xe6a9_67d3])

      line = View { level: 0, x: 3000, y: 3000, width: 1000, height: 100 }
      if views { ann.send(caller.view(ann.ticket, 2, line)) }
      tiles = ann.drain(first)
      visible = if views { 179 } else { 0 }
      expect tiles[..visible].all(tile => line.shows(tile))
      expect_the_baptism(tiles[visible..])
    }
  })
}

test "rectangles come in the order given, and only their finest tiles are sent again" {
  expected: List<Tile> = [
    at(4, 0, 0),
    at(3, 0, 0),
    at(2, 0, 0),
    at(1, 1, 1),
    at(0, 2, 2),
    at(1, 0, 0),
    at(0, 0, 0),
    at(0, 1, 0),
    at(0, 0, 1),
    at(0, 1, 1),
  ]
  with_server(full_page, () => {
    for loses in [false, true] {
      (ann, first) = arrive()
      ann.clip(1, 0, [[64, 64, 32, 32], [31, 31, 2, 2]], [0x5315_9f72, 0xcdaa_bdda])
      if loses {
        expect ann.drain(first, lost: [at(1, 1, 1), at(0, 2, 2)]) == expected + [at(0, 2, 2)]
      } else {
        expect ann.drain(first) == expected
      }
    }
  })
}

const last_pixels_tiles: List<Tile> = [
  at(5, 8, 6),
  at(4, 17, 12),
  at(3, 35, 25),
  at(2, 70, 50),
  at(1, 140, 101),
  at(0, 281, 203),
]

// The page's tiles in order, leaving out those.
fn all_tiles_but(held: [Tile]) -> List<Tile> {
  var tiles = List<Tile>()
  for level in reverse 0..10 {
    for row in 0..6500.ceil_div(32 << level) {
      for column in 0..9000.ceil_div(32 << level) { tiles.push(at(level, column, row)) }
    }
  }

  tiles.filter(tile => not held.has(tile))
}

test "the rest of the page follows a clip only if that's asked for" {
  with_server(full_page, () => {
    for rest in 0..=1 {
      (ann, first) = arrive()
      ann.clip(1, u8(rest), [last_pixel], [0x5267_8846])
      tiles = ann.drain(first)
      expect tiles[..6] == last_pixels_tiles
      if rest == 0 {
        expect tiles.size == 6
      } else {
        expect tiles[6..8] == [at(5, 3, 0), at(5, 4, 0)]
        expect tiles[6..] == all_tiles_but(first + last_pixels_tiles)
      }
    }
  })
}

test "a newer clip replaces the whole of the last, retries included, and an older one is ignored" {
  with_server(full_page, () => {
    (ann, first) = arrive()
    ann.clip(1, 0, [last_pixel], [0x5267_8846])
    expect ann.drain(first, lost: [at(0, 281, 203)], pause: 1ms) == last_pixels_tiles

    expect caller.clip(ann.ticket, 2, 0, []).size == 28
    expect caller.clipped(ann.ticket, 2, []).size == 27
    ann.clip(2, 0, [], [])
    expect ann.listen(until: ann.time() + 3s) == Post {}
    ann.clip(2, 0, [], [])
    expect ann.ask(caller.clip(ann.ticket, 1, 0, [last_pixel])).is_empty()
    expect ann.ask(caller.clip(ann.ticket, 2, 1, [])).is_empty()

    ann.send(caller.clip(ann.ticket, 3, 1, []))
    expect ann.next_datagram() == caller.clipped(ann.ticket, 3, [])
    tiles = ann.drain([])
    expect tiles == all_tiles_but(first + last_pixels_tiles[..5])
    expect tiles.last() == at(0, 281, 203)
  })
}

test "a clip that's refused or malformed changes nothing" {
  bad_clips: List<(u8, List<[u16; 4]>)> = [
    (0, [[8999, 6499, 2, 1]]),
    (0, [[0, 0, 0, 5]]),
    (0, [[65_535, 0, 2, 1]]),
    (2, [baptism]),
    (0, List.filled(9, last_pixel)),
    (0, [[0, 0, 4096, 4096], [0, 0, 1, 1]]),
  ]
  with_server(full_page, () => {
    (ann, first) = arrive()
    ann.clip(1, 0, [baptism], [0xe6a9_67d3])
    expect caller.refused(6, ann.ticket).size == 24
    (bo, fresh) = (visit(), ann.open())
    for (rest, rectangles) in bad_clips {
      bad = caller.clip(ann.ticket, 9, rest, rectangles)
      expect ann.ask(bad) == [caller.refused(6, ann.ticket)]
      expect bo.ask(bad) == [caller.refused(2, ann.ticket)]
    }

    // A bad clip is refused even if it's out of date.
    expect ann.ask(caller.clip(ann.ticket, 0, 2, [])) == [caller.refused(6, ann.ticket)]

    good = caller.clip(ann.ticket, 9, 0, [last_pixel])
    expect ann.ask(caller.with_checksum(concat([good[..32], [0, 0, 0]]))).is_empty()
    expect bo.ask(good) == [caller.refused(2, ann.ticket)]
    expect ann.ask(caller.clip(fresh, 9, 0, [last_pixel])) == [caller.refused(2, fresh)]

    expect_the_baptism(ann.drain(first))
    ann.send(caller.clip(ann.ticket, 2, 0, [[0, 0, 4096, 4096]]))
    expect ann.next_datagram() == caller.clipped(ann.ticket, 2, [0x4f1f_5d5a])
  })
}

test "a lapsed reading's clips are refused, and the one in force outlasts the lapse" {
  with_server(full_page, () => {
    (ann, first) = arrive()
    ann.clip(1, 0, [], [])
    ann.send(caller.acknowledge(ann.ticket, first))
    for second in 1..=61 {
      expect ann.watch(until: 1s * second, overview).tiles.is_empty()
    }

    expect ann.ask(caller.clip(ann.ticket, 2, 1, [baptism])) == [caller.refused(5, ann.ticket)]
    expect ann.ask(caller.clip(ann.ticket, 2, 2, [baptism])) == [caller.refused(6, ann.ticket)]

    ann.send(caller.renew(ann.ticket, ann.open()))
    line = View { level: 0, x: 6500, y: 5000, width: 1000, height: 100 }
    ann.send(caller.view(ann.ticket, 2, line))
    tiles = ann.drain([])
    expect Set.of(tiles).size == tiles.size == 190 and tiles.all(tile => line.shows(tile))
  })
}

test "after a clip right behind the first view, a move on a slow link is followed at once" {
  with_server(full_page, () => {
    ann = visit()
    ann.send_together(caller.view(ann.ticket, 1, overview), caller.clip(ann.ticket, 1, 0, []))
    expect ann.listen(until: 10ms).tiles == [at(9, 0, 0)]
    ann.send(caller.acknowledge(ann.ticket, [at(9, 0, 0)]))
    expect ann.listen(until: 20s) == Post {}

    line = View { level: 0, x: 6500, y: 5000, width: 1000, height: 100 }
    ann.send(caller.view(ann.ticket, 2, line))
    while ann.time() < 21s { _ = ann.take_slowly() }

    // The views share their coarsest tiles, so the first that's new is at level 7.
    ann.send(caller.view(ann.ticket, 3, View { ..line, x: 3000, y: 3000 }))
    while ann.take_slowly() != at(7, 0, 0) { expect ann.time() < 23s }
    expect ann.time() < 23s
  })
}
