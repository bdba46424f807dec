// Clips, their checksums, and the tiles that they bring (rules 5 and 9).
import crc
import server/scenarios
import ../caller
import ../layout { Tile }
import ../scan/register
import ../view { View }
import ./scene {
  Post, Visit, at, full_page, overview, small_register, top_left, visit, with_server,
}

with scenarios

const baptism: [u16; 4] = [320, 4910, 8370, 210]
const last_pixel: [u16; 4] = [8999, 6499, 1, 1]

const last_pixels_tiles: List<Tile> = [
  at(5, 8, 6),
  at(4, 17, 12),
  at(3, 35, 25),
  at(2, 70, 50),
  at(1, 140, 101),
  at(0, 281, 203),
]

// A reader who has the overview's 32 tiles, and hasn't acknowledged them.
fn arrive() -> (Visit, List<Tile>) {
  ann = visit()
  first = ann.watch(until: 1ms, overview).tiles
  expect first.size == 32 and first[31] == at(5, 2, 0)
  (ann, first)
}

fn Visit.clip(self, sequence: u32, rest: u8, rectangles: [[u16; 4]], checksums: [u32]) {
  expect @ask(caller.clip(@ticket, sequence, rest, rectangles))
    == [caller.clipped(@ticket, sequence, checksums)]
}

// Acknowledges those tiles and each that follows, except that the `lost` ones are missed the first
// time. Returns all that were sent before there's a pause of that long.
fn Visit.drain(self, held: [Tile], lost: [Tile] = [], pause: Duration = 3s) -> List<Tile> {
  var tiles = List<Tile>()
  @send(caller.acknowledge(@ticket, held))
  loop {
    datagram = @receive(pause) else return tiles
    tile = caller.piece(@ticket, datagram).tile
    if not lost.has(tile) or tiles.has(tile) { @send(caller.acknowledge(@ticket, [tile])) }
    tiles.push(tile)
  }
}

fn expect_the_baptism(tiles: [Tile]) {
  expect tiles.size == 2549 and tiles.count(tile => tile.level == 0) == 1834
  expect tiles[0] == at(5, 0, 4) and tiles[2548] == at(0, 271, 159)
  for i in 1..tiles.size { expect tiles[i - 1].is_before(tiles[i]) }
}

// The page's tiles in order, leaving out those.
fn all_tiles_but(held: [Tile]) -> List<Tile> {
  var tiles = List<Tile>()
  for level in reverse 0..10 {
    for row in 0..6500.ceil_div(32 << level) {
      for column in 0..9000.ceil_div(32 << level) { tiles.push(at(level, column, row)) }
    }
  }

  tiles.filter(tile => not held.has(tile))
}

test "a clip is answered with its own page's checksums, and then only its tiles come" {
  page: u16 = each(1, 2)
  scan = register.scan(page, 200, 150)
  checksums = [scan.cropped(190, 140, 10, 10), scan.cropped(150, 149, 50, 1)].map(
    picture => crc.crc32(0, picture.pixels)
  )
  with_server(small_register, () => {
    ann = visit(page)
    tiles = ann.look_at(1, top_left)
    clip = caller.clip(ann.ticket, 0, 0, [[190, 140, 10, 10], [150, 149, 50, 1]])
    expect ann.ask(clip) == [caller.clipped(ann.ticket, 0, checksums)]
    expect ann.exchange(caller.acknowledge(ann.ticket, tiles))
      == [at(0, 5, 4), at(0, 6, 4), at(0, 4, 4)]
  })
}

test "a clipped line brings just its own tiles, after those of a new view" {
  with_server(full_page, () => {
    for views in [false, true] {
      (ann, first) = arrive()
      expect caller.clip(ann.ticket, 1, 0, [baptism]).size == 36
      expect caller.clipped(ann.ticket, 1, [0xe6a9_67d3]).size == 31
      ann.clip(1, 0, [baptism], [0xe6a9_67d3])

      line = View { level: 0, x: 3000, y: 3000, width: 1000, height: 100 }
      if views { ann.send(caller.view(ann.ticket, 2, line)) }
      tiles = ann.drain(first)
      visible = if views { 179 } else { 0 }
      expect tiles[..visible].all(tile => line.shows(tile))
      expect_the_baptism(tiles[visible..])
    }
  })
}

test "rectangles come in the order given, and only their finest tiles are sent again" {
  expected: List<Tile> = [
    at(4, 0, 0),
    at(3, 0, 0),
    at(2, 0, 0),
    at(1, 1, 1),
    at(0, 2, 2),
    at(1, 0, 0),
    at(0, 0, 0),
    at(0, 1, 0),
    at(0, 0, 1),
    at(0, 1, 1),
  ]
  with_server(full_page, () => {
    for loses in [false, true] {
      (ann, first) = arrive()
      ann.clip(1, 0, [[64, 64, 32, 32], [31, 31, 2, 2]], [0x5315_9f72, 0xcdaa_bdda])
      if loses {
        expect ann.drain(first, lost: [at(1, 1, 1), at(0, 2, 2)]) == expected + [at(0, 2, 2)]
      } else {
        expect ann.drain(first) == expected
      }
    }
  })
}

test "the rest of the page follows a clip only if that's asked for" {
  with_server(full_page, () => {
    for rest in 0..=1 {
      (ann, first) = arrive()
      ann.clip(1, u8(rest), [last_pixel], [0x5267_8846])
      tiles = ann.drain(first)
      expect tiles[..6] == last_pixels_tiles
      if rest == 0 {
        expect tiles.size == 6
      } else {
        expect tiles[6..8] == [at(5, 3, 0), at(5, 4, 0)]
        expect tiles[6..] == all_tiles_but(first + last_pixels_tiles)
      }
    }
  })
}

test "a newer clip replaces the whole of the last, retries included, and an older one is ignored" {
  with_server(full_page, () => {
    (ann, first) = arrive()
    ann.clip(1, 0, [last_pixel], [0x5267_8846])
    expect ann.drain(first, lost: [at(0, 281, 203)], pause: 1ms) == last_pixels_tiles

    expect caller.clip(ann.ticket, 2, 0, []).size == 28
    expect caller.clipped(ann.ticket, 2, []).size == 27
    ann.clip(2, 0, [], [])
    expect ann.listen(until: ann.time() + 3s) == Post {}
    ann.clip(2, 0, [], [])
    expect ann.ask(caller.clip(ann.ticket, 1, 0, [last_pixel])).is_empty()
    expect ann.ask(caller.clip(ann.ticket, 2, 1, [])).is_empty()

    ann.send(caller.clip(ann.ticket, 3, 1, []))
    expect ann.next_datagram() == caller.clipped(ann.ticket, 3, [])
    tiles = ann.drain([])
    expect tiles == all_tiles_but(first + last_pixels_tiles[..5])
    expect tiles.last() == at(0, 281, 203)
  })
}

test "a clip that's refused or malformed changes nothing" {
  bad_clips: List<(u8, List<[u16; 4]>)> = [
    (0, [[8999, 6499, 2, 1]]),
    (0, [[0, 0, 0, 5]]),
    (0, [[65_535, 0, 2, 1]]),
    (2, [baptism]),
    (0, List.filled(9, last_pixel)),
    (0, [[0, 0, 4096, 4096], [0, 0, 1, 1]]),
  ]
  with_server(full_page, () => {
    (ann, first) = arrive()
    ann.clip(1, 0, [baptism], [0xe6a9_67d3])
    expect caller.refused(6, ann.ticket).size == 24
    (bo, fresh) = (visit(), ann.open())
    for (rest, rectangles) in bad_clips {
      bad = caller.clip(ann.ticket, 9, rest, rectangles)
      expect ann.ask(bad) == [caller.refused(6, ann.ticket)]
      expect bo.ask(bad) == [caller.refused(2, ann.ticket)]
    }

    // A bad clip is refused even if it's out of date.
    expect ann.ask(caller.clip(ann.ticket, 0, 2, [])) == [caller.refused(6, ann.ticket)]

    good = caller.clip(ann.ticket, 9, 0, [last_pixel])
    expect ann.ask(caller.with_checksum(concat([good[..32], [0, 0, 0]]))).is_empty()
    expect bo.ask(good) == [caller.refused(2, ann.ticket)]
    expect ann.ask(caller.clip(fresh, 9, 0, [last_pixel])) == [caller.refused(2, fresh)]

    expect_the_baptism(ann.drain(first))
    ann.send(caller.clip(ann.ticket, 2, 0, [[0, 0, 4096, 4096]]))
    expect ann.next_datagram() == caller.clipped(ann.ticket, 2, [0x4f1f_5d5a])
  })
}

test "a lapsed reading's clips are refused, and the one in force outlasts the lapse" {
  with_server(full_page, () => {
    (ann, first) = arrive()
    ann.clip(1, 0, [], [])
    ann.send(caller.acknowledge(ann.ticket, first))
    for second in 1..=61 {
      expect ann.watch(until: 1s * second, overview).tiles.is_empty()
    }

    expect ann.ask(caller.clip(ann.ticket, 2, 1, [baptism])) == [caller.refused(5, ann.ticket)]
    expect ann.ask(caller.clip(ann.ticket, 2, 2, [baptism])) == [caller.refused(6, ann.ticket)]

    ann.send(caller.renew(ann.ticket, ann.open()))
    line = View { level: 0, x: 6500, y: 5000, width: 1000, height: 100 }
    ann.send(caller.view(ann.ticket, 2, line))
    tiles = ann.drain([])
    expect Set.of(tiles).size == tiles.size == 190 and tiles.all(tile => line.shows(tile))
  })
}
