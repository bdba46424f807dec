import ./caller

expect decode(caller.open(7)) == :open(7)
expect decode(caller.with_checksum([0x01, 0, 7])) is none  // It lacks its padding.
expect decode(caller.with_checksum([])) is none
expect decode(encode(:refused(:no_such_page, none))) is none

const sample = Ticket { page: 0x0101, issued: 0x0101_0101_0101_0101, seal: 0x0101_0101_0101_0101 }
const sample_bytes = [u8(1); 18]

fn one_of_each_kind() -> List<List<u8>> {
  [
    caller.open(7),
    caller.view(sample_bytes, 1, View { level: 0, x: 1, y: 2, width: 3, height: 4 }),
    caller.acknowledge(sample_bytes, [Tile { level: 1, column: 2, row: 3 }]),
    caller.close(sample_bytes),
    caller.renew(sample_bytes, [2; 18]),
    caller.clip(sample_bytes, 1, 0, [[1, 2, 3, 4]]),
    caller.contents(1, 4, 20),
  ]
}

test "a request of any kind with a damaged byte is dropped" {
  var datagram = copy one_of_each_kind()[each(0..7)]
  expect decode(datagram) is not none
  datagram[each(0..datagram.size)] ^= each(0x01, 0x80, 0xff)
  expect decode(datagram) is none
}

test "a request of any kind that's cut short is dropped" {
  datagram = one_of_each_kind()[each(0..7)]
  expect decode(datagram[..each(0..datagram.size)]) is none
}

test "a view and an acknowledgment are read as they were written" (
  sequence: u32,
  view: View,
  tiles: List<Tile>,
) {
  expect decode(caller.view(sample_bytes, sequence, view)) == :view(sample, sequence, view)
  expect decode(caller.acknowledge(sample_bytes, tiles)) == :acknowledge(sample, tiles)
}

test "a view with a number that's out of range is read as none" {
  numbers: [u8; 9] = each(
    [11, 0, 0, 0, 0, 0, 1, 0, 1],
    [0, 0x80, 0, 0, 0, 0, 1, 0, 1],
    [0, 0, 0, 0, 0, 0, 0, 0, 1],
    [0, 0, 0, 0, 0, 0, 1, 0x20, 1],
  )
  datagram = caller.with_checksum(concat([[0x02], sample_bytes, [0, 0, 0, 1], numbers]))
  expect decode(datagram) == :view(sample, 1, none)
}

test "a batch of tiles, worked by hand" {
  tile = Tile { level: 3, column: 258, row: 5 }
  var batch = Batch()
  batch.add(:tile(sample, tile, Image { width: 2, height: 1, pixels: [7, 9] }))
  batch.add(:tile(sample, tile, Image { width: 32, height: 32, pixels: List.filled(1024, u8(0)) }))
  expect batch.sizes == [34, 1056]
  expect batch.bytes[..34]
    == caller.with_checksum(concat([[0x82], sample_bytes, [3, 1, 2, 0, 5, 0, 2, 0, 1, 7, 9]]))
}

test "an acknowledgment of a tile that no page could have is malformed" {
  place: [u8; 5] = each([11, 0, 0, 0, 0], [0, 4, 0, 0, 0], [0, 0, 0, 4, 0])
  body = concat([[0x03], sample_bytes, [10, 3, 255, 3, 255]])
  expect decode(caller.with_checksum(body))
    == :acknowledge(sample, [Tile { level: 10, column: 1023, row: 1023 }])
  expect decode(caller.with_checksum(concat([body, place]))) is none
}

test "a clip is read as it was written, unless its rest is over 1" (
  sequence: u32,
  rest: u8,
  rectangles: List<Rectangle>,
) {
  numbers: List<[u16; 4]> =
    rectangles.map(area => [u16(area.left), u16(area.top), u16(area.width), u16(area.height)])
  expected: Clip? = if rest <= 1 { Clip { wants_rest: rest == 1, rectangles } } else { none }
  expect decode(caller.clip(sample_bytes, sequence, rest, numbers))
    == :clip(sample, sequence, expected)
}

test "a clip with a partial rectangle is malformed, even if it's bad too" {
  whole = caller.clip(sample_bytes, 1, each(0, 2), [[1, 2, 3, 4], [5, 6, 7, 8]])
  expect decode(caller.with_checksum(whole[..each(23, 25, 31, 33, 39)])) is none
}

test "a request for the contents is read with any padding, up to a datagram's size" {
  size = each(8, 9, 1200)
  expect decode(caller.contents(258, 255, size, padding: each(0, 0xff)))
    == :contents(258, 255, size)
  expect decode(caller.contents(258, 255, 1201)) is none
  expect decode(caller.with_checksum([0x07, 0, 1])) is none
}
