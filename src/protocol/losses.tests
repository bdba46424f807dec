// Tiles that are lost, and links that are slow (rules 4 and 12).
import tasks
import server/scenarios { checkpoint, wait }
import ../caller
import ../layout { Tile }
import ../scan/register
import ../view { View }
import ./scene {
  Post, Register, Visit, at, bottom_right, full_page, overview, small_register, top_left, visit,
  with_server,
}

with scenarios

// Puts the page together as a reader would, but loses every third tile and every fourth reply.
fn Visit.save(self, view: View) -> List<u8> {
  var pixels = List.filled(200 * 150, u8(0)), finest = Set<Tile>(), count = 0
  @send(caller.view(@ticket, 1, view))
  while finest.size < 7 * 5 {
    piece = @next_piece(limit: 1.1s)
    count += 1
    if count % 3 == 0 { continue }
    if count % 4 != 0 { @send(caller.acknowledge(@ticket, [piece.tile])) }
    if piece.tile.level > 0 { continue }

    finest.add(piece.tile)
    for i, pixel in piece.pixels {
      (x, y) = (piece.tile.column * 32 + i % piece.width, piece.tile.row * 32 + i / piece.width)
      pixels[y * 200 + x] = pixel
    }
  }

  pixels
}

// The socket's buffer is the link's queue, which the reader empties at 64 kbit/s. It acknowledges
// the next tile, and renews with any fresh ticket that comes first.
fn Visit.take_slowly(self) -> Tile {
  loop {
    datagram = @next_datagram()
    _ = tasks.sleep(8ms * (datagram.size + 28) / 64)
    if datagram[0] == 0x81 {
      @send(caller.renew(@ticket, datagram[1..19]))
      continue
    }

    tile = caller.piece(@ticket, datagram).tile
    @send(caller.acknowledge(@ticket, [tile]))
    return tile
  }
}

test "a lost tile is sent again on time, whenever the server last heard anything" {
  with_server(small_register, () => {
    (ann, bo) = (visit(), visit())
    since = checkpoint()
    _ = ann.look_at(1, top_left)
    wait(each(100ms, 430ms, 770ms))
    expect bo.ask("hello").is_empty()
    expect ann.next_piece(limit: 2s).tile == at(3, 0, 0)
    expect 1000 <= checkpoint().at - since.at < 1100
  })
}

test "readers on a lossy network each save their own page exactly, at the same time" {
  scans = [1, 2].map(page => register.scan(u16(page), 200, 150).pixels)
  with_server(small_register, () => {
    saved = tasks.all(() => visit().save(top_left), () => visit(2).save(bottom_right))
    expect saved.0 == scans[0] and saved.1 == scans[1]
  })
}

test "a reader who stays and renews gets the whole page over a slow link, coarse tiles first" {
  with_server(Register { pages: 1, width: 900, height: 650 }, () => {
    ann = visit()
    var held = Set<Tile>(), next_open = 20s
    ann.send(caller.view(ann.ticket, 1, top_left))
    while held.count(tile => tile.level == 0) < 29 * 21 {
      if ann.time() >= next_open {
        ann.send(caller.open(1))
        next_open += 20s
      }

      tile = ann.take_slowly()
      expect held.add(tile) and (tile.level == 5 or held.has(tile.parent()))
    }

    expect 100s < ann.time() < 110s
  })
}

test "after a clip right behind the first view, a move on a slow link is followed at once" {
  with_server(full_page, () => {
    ann = visit()
    ann.send_together(caller.view(ann.ticket, 1, overview), caller.clip(ann.ticket, 1, 0, []))
    expect ann.listen(until: 10ms).tiles == [at(9, 0, 0)]
    ann.send(caller.acknowledge(ann.ticket, [at(9, 0, 0)]))
    expect ann.listen(until: 20s) == Post {}

    line = View { level: 0, x: 6500, y: 5000, width: 1000, height: 100 }
    ann.send(caller.view(ann.ticket, 2, line))
    while ann.time() < 21s { _ = ann.take_slowly() }

    // The views share their coarsest tiles, so the first that's new is at level 7.
    ann.send(caller.view(ann.ticket, 3, View { ..line, x: 3000, y: 3000 }))
    while ann.take_slowly() != at(7, 0, 0) { expect ann.time() < 23s }
    expect ann.time() < 23s
  })
}
