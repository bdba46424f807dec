// The datagrams of the protocol. Each has a byte for its kind, then its fields, and then a CRC-32
// of all that. Numbers are big-endian.
must not panic

part wire_format

import crc
import cursor { Cursor }
import ./clip { Clip }
import ./image { Image }
import ./layout { Layout, Level, Position, Tile }
import ./rectangle { Rectangle }
import ./ticket { Ticket }
import ./view { Coordinate, ScreenSide, View }

// A datagram of this size crosses any ordinary network without being fragmented.
pub const max_datagram_size = 1200

// A sender's address can be forged, so `open` is padded to be larger than its answer.
const open_padding = 41

// Its length has to fit in a byte.
pub type Heading = Text where it.size <= 255 and it.is_ascii()

pub type HeadingCount = u8 where it >= 1
pub type DatagramSize = Int where 0 <= it <= max_datagram_size

// What a `listed` takes beside its headings, and what each of those adds.
pub const empty_listing_size = 9
pub fn size_in_listing(heading: Heading) -> Int { 1 + heading.size }

pub type Request =
  | open(page: u16)
  | view(Ticket, sequence: u32, View?)  // It's none if one of its numbers is out of range.
  | acknowledge(Ticket, List<Tile>)
  | close(Ticket)
  | renew(Ticket, fresh: Ticket)
  | clip(Ticket, sequence: u32, Clip?)  // It's none if its rest is over 1.
  | contents(first: u16, count: HeadingCount, size: DatagramSize)  // The size is its datagram's.

pub spec fn Request.ticket(self) -> Ticket? {
  match self {
    :open(_) | :contents(_, _, _) => none
    :view(ticket, _, _) | :acknowledge(ticket, _) | :close(ticket) => ticket
    :renew(ticket, _) | :clip(ticket, _, _) => ticket
  }
}

pub table Refusal | code: u8 {
  no_such_page    | 1
  bad_ticket      | 2
  bad_view        | 3
  busy            | 4
  renew           | 5
  bad_clip        | 6
}

pub type Reply =
  | opened(Ticket, page_count: u16, layout: Layout, checksum: u32)
  | tile(Ticket, Tile, Image)
  | refused(Refusal, Ticket?)
  | clipped(Ticket, sequence: u32, checksums: List<u32>)
  | listed(page_count: u16, first: u16, headings: List<Heading>)

// Callers and the server use different kinds, so two servers can't be set to answer each other.
table Kind    | code: u8 {
  open        | 0x01
  view        | 0x02
  acknowledge | 0x03
  close       | 0x04
  renew       | 0x05
  clip        | 0x06
  contents    | 0x07
  opened      | 0x81
  tile        | 0x82
  refused     | 0x83
  clipped     | 0x84
  listed      | 0x85
}

type Malformed {}

// Returns none for a datagram that's damaged or isn't a request.
pub fn decode(datagram: [u8]) -> Request? {
  claim if result is some(request) { is_intact(datagram) and says(datagram, request) }
  claim every request: Request {
    if is_intact(datagram) and says(datagram, request) { result is not none }
  }

  parse(try checked_body(datagram)) catch _ { none }
}

fn checked_body(datagram: [u8]) -> [u8]? {
  body = try datagram.slice(0, datagram.size - 4)
  if datagram.be32(body.size) == crc.crc32(0, body) { body } else { none }
}

fn parse(body: [u8]) -> Request {
  claim if succeeds { spells(body, result) }
  claim every request: Request {
    if spells(body, request) { succeeds }
  }

  var fields = cursor.new(body)
  code = fields.u8()
  request: Request = match Kind.all.first_where(kind => kind.code == code) else fail Malformed {} {
    :open => {
      page = fields.be16()
      _ = fields.bytes(open_padding)
      :open(page)
    }
    :view => :view(read_ticket(edit fields), fields.be32(), read_view(edit fields))
    :acknowledge => {
      ticket = read_ticket(edit fields)
      var tiles = List<Tile>()
      while not fields.is_at_end() {
        invariant 19 + 5 * tiles.size <= body.size and fields.rest == body[19 + 5 * tiles.size..]

        tiles.push(read_tile(edit fields) else fail Malformed {})
      }

      :acknowledge(ticket, tiles)
    }
    :close => :close(read_ticket(edit fields))
    :renew => :renew(read_ticket(edit fields), read_ticket(edit fields))
    :clip => :clip(read_ticket(edit fields), fields.be32(), read_clip(edit fields))
    :contents => {
      first = fields.be16()
      count = HeadingCount.of(fields.u8()) else fail Malformed {}
      _ = fields.bytes(fields.remaining())
      :contents(first, count, DatagramSize.of(body.size + 4) else fail Malformed {})
    }
    :opened | :tile | :refused | :clipped | :listed => fail Malformed {}
  }

  if not fields.is_at_end() { fail Malformed {} }
  request
}

fn read_ticket(edit fields: Cursor) -> Ticket {
  Ticket { page: fields.be16(), issued: fields.be64(), seal: fields.be64() }
}

fn read_view(edit fields: Cursor) -> View? {
  (level, x, y) = (fields.u8(), fields.be16(), fields.be16())
  (width, height) = (fields.be16(), fields.be16())
  View {
    level: try Level.of(level),
    x: try Coordinate.of(x),
    y: try Coordinate.of(y),
    width: try ScreenSide.of(width),
    height: try ScreenSide.of(height),
  }
}

fn read_tile(edit fields: Cursor) -> Tile? {
  (level, column, row) = (fields.u8(), fields.be16(), fields.be16())
  Tile { level: try Level.of(level), column: try Position.of(column), row: try Position.of(row) }
}

fn read_clip(edit fields: Cursor) -> Clip? {
  rest = fields.u8()
  var rectangles = List<Rectangle>()
  while not fields.is_at_end() {
    (left, top, width, height) = (fields.be16(), fields.be16(), fields.be16(), fields.be16())
    rectangles.push(Rectangle { left, top, width, height })
  }

  if rest <= 1 { Clip { wants_rest: rest == 1, rectangles } } else { none }
}

// Datagrams back to back, with the size of each, so that they can be sent in one call.
pub type Batch {
  pub readonly bytes: List<u8> = [],
  pub readonly sizes: List<Int> = [],
  pub readonly replies: ProofOnly<List<Reply>> = proof_only([]),
}
  claim @bytes == @replies.flat_map(datagram_of)
  claim @sizes == @replies.map(reply => datagram_of(reply).size)

pub fn Batch.new() -> Batch {
  claim result.replies.is_empty()

  Batch {}
}

pub fn Batch.add(edit self, reply: Reply) {
  claim @replies == old @replies + [reply]

  datagram = encode(reply)
  @bytes.extend(datagram)
  @sizes.push(datagram.size)
  @replies = proof_only(@replies + [reply])
}

pub fn encode(reply: Reply) -> List<u8> {
  claim result == datagram_of(reply)
  claim if reply is :clipped(_, _, checksums) { result.size == 27 + 4 * checksums.size }
  claim if reply is :listed(_, _, headings) {
    result.size == 9 + headings.sum(heading => 1 + heading.size)
  }

  var bytes = encode_body(reply)
  bytes.put_be32(crc.crc32(0, bytes))
  bytes
}

fn encode_body(reply: Reply) -> List<u8> {
  claim result == body_of(reply)
  claim if reply is :clipped(_, _, checksums) { result.size == 23 + 4 * checksums.size }
  claim if reply is :listed(_, _, headings) {
    result.size == 5 + headings.sum(heading => 1 + heading.size)
  }

  var bytes = List<u8>()
  match reply {
    :opened(ticket, page_count, layout, checksum) => {
      bytes.push(Kind.opened.code)
      put_ticket(edit bytes, ticket)
      bytes.put_be16(page_count)
      bytes.put_be16(u16(layout.width))
      bytes.put_be16(u16(layout.height))
      bytes.put_be32(checksum)
    }
    :tile(ticket, tile, image) => {
      bytes.push(Kind.tile.code)
      put_ticket(edit bytes, ticket)
      bytes.push(u8(tile.level))
      bytes.put_be16(u16(tile.column))
      bytes.put_be16(u16(tile.row))
      bytes.put_be16(u16(image.width))
      bytes.put_be16(u16(image.height))
      bytes.extend(image.pixels)
    }
    :refused(refusal, ticket) => {
      bytes.push(Kind.refused.code)
      bytes.push(refusal.code)
      if ticket is some(refused) { put_ticket(edit bytes, refused) }
    }
    :clipped(ticket, sequence, checksums) => {
      bytes.push(Kind.clipped.code)
      put_ticket(edit bytes, ticket)
      bytes.put_be32(sequence)
      for checksum in checksums { bytes.put_be32(checksum) }
    }
    :listed(page_count, first, headings) => {
      bytes.push(Kind.listed.code)
      bytes.put_be16(page_count)
      bytes.put_be16(first)
      for heading in headings {
        bytes.push(u8(heading.size))
        bytes.extend(heading)
      }
    }
  }

  bytes
}

fn put_ticket(edit bytes: List<u8>, ticket: Ticket) {
  claim bytes == old bytes + ticket_bytes(ticket)

  bytes.put_be16(ticket.page)
  bytes.put_be64(ticket.issued)
  bytes.put_be64(ticket.seal)
}
