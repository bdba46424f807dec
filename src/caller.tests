// The caller's side of the protocol, for tests. It shares no code with src/wire.stet.
import crc
import ./layout { Tile }
import ./view { View }

pub fn with_checksum(body: [u8]) -> List<u8> { concat([body, crc.crc32(0, body).be_bytes()]) }

pub fn open(page: u16) -> List<u8> {
  with_checksum(concat([[0x01], page.be_bytes(), [u8(0); 41]]))
}

pub fn view(ticket: [u8], sequence: u32, seen: View) -> List<u8> {
  var body = concat([[0x02], ticket, sequence.be_bytes(), [u8(seen.level)]])
  for number in [seen.x, seen.y, seen.width, seen.height] { body.put_be16(u16(number)) }
  with_checksum(body)
}

pub fn acknowledge(ticket: [u8], tiles: [Tile]) -> List<u8> {
  var body = concat([[0x03], ticket])
  for tile in tiles {
    body.push(u8(tile.level))
    body.put_be16(u16(tile.column))
    body.put_be16(u16(tile.row))
  }

  with_checksum(body)
}

pub fn close(ticket: [u8]) -> List<u8> { with_checksum(concat([[0x04], ticket])) }

pub fn renew(ticket: [u8], fresh: [u8]) -> List<u8> {
  with_checksum(concat([[0x05], ticket, fresh]))
}

// Each rectangle is its left, top, width and height.
pub fn clip(ticket: [u8], sequence: u32, rest: u8, rectangles: [[u16; 4]]) -> List<u8> {
  var body = concat([[0x06], ticket, sequence.be_bytes(), [rest]])
  for rectangle in rectangles {
    for number in rectangle { body.put_be16(number) }
  }

  with_checksum(body)
}

pub fn clipped(ticket: [u8], sequence: u32, checksums: [u32]) -> List<u8> {
  var body = concat([[0x84], ticket, sequence.be_bytes()])
  for checksum in checksums { body.put_be32(checksum) }
  with_checksum(body)
}

// It's padded to that size, which includes its checksum.
pub fn contents(first: u16, count: u8, size: Int, padding: u8 = 0) -> List<u8> {
  with_checksum(concat([[0x07], first.be_bytes(), [count], List.filled(size - 8, padding)]))
}

pub fn listed(page_count: u16, first: u16, years: [Int]) -> List<u8> {
  var body = concat([[0x85], page_count.be_bytes(), first.be_bytes()])
  for year in years {
    body.extend(concat([[43], "Baptisms in the Parish of Kilcloonagh, {year}"]))
  }

  with_checksum(body)
}

pub fn refused(code: u8, ticket: [u8] = []) -> List<u8> {
  with_checksum(concat([[0x83, code], ticket]))
}

pub data Piece { tile: Tile, width: Int, pixels: List<u8> }

// Fails the test unless the datagram is an undamaged tile for this ticket.
pub fn piece(ticket: [u8], datagram: [u8]) -> Piece {
  body = datagram[..datagram.size - 4]
  expect datagram == with_checksum(body) and body.starts_with(concat([[0x82], ticket]))
  [column, row, width, height] = [20, 22, 24, 26].map(at => Int(body[at]) * 256 + body[at + 1])[..]
    else panic("four offsets give four numbers")
  expect body.size == 28 + width * height
  Piece { tile: Tile { level: body[19], column, row }, width, pixels: body[28..] }
}
