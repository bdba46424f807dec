// The datagrams of the protocol. Each has a byte for its kind, then its fields, and then a CRC-32
// of all that. Numbers are big-endian.
import crc
import cursor
import ./layout { Layout }
import ./ticket { Ticket }

// A datagram of this size crosses any ordinary network without being fragmented.
pub const max_datagram_size = 1200

// A sender's address can be forged, so `open` is padded to be larger than its answer.
const open_padding = 41

pub type Request = open(page: u16)

pub table Refusal | code: u8 {
  no_such_page    | 1
}

pub type Reply = opened(Ticket, page_count: u16, layout: Layout, checksum: u32) | refused(Refusal)

// Callers and the server use different kinds, so two servers can't be set to answer each other.
table Kind | code: u8 {
  open     | 0x01
  opened   | 0x81
  refused  | 0x83
}

type Malformed {}

// Returns none for a datagram that's damaged or isn't a request.
pub fn decode(datagram: [u8]) -> Request? {
  parse(try checked_body(datagram)) catch _ { none }
}

fn checked_body(datagram: [u8]) -> [u8]? {
  body = try datagram.slice(0, datagram.size - 4)
  if datagram.be32(body.size) == crc.crc32(0, body) { body } else { none }
}

fn parse(body: [u8]) -> Request {
  var fields = cursor.new(body)
  code = fields.u8()
  request: Request = match Kind.all.first_where(kind => kind.code == code) else fail Malformed {} {
    :open => {
      page = fields.be16()
      _ = fields.bytes(open_padding)
      :open(page)
    }
    :opened | :refused => fail Malformed {}
  }

  if not fields.is_at_end() { fail Malformed {} }
  request
}

pub fn encode(reply: Reply) -> List<u8> {
  var bytes = List<u8>()
  match reply {
    :opened(ticket, page_count, layout, checksum) => {
      bytes.push(Kind.opened.code)
      put_ticket(edit bytes, ticket)
      bytes.put_be16(page_count)
      bytes.put_be16(u16(layout.width))
      bytes.put_be16(u16(layout.height))
      bytes.put_be32(checksum)
    }
    :refused(refusal) => {
      bytes.push(Kind.refused.code)
      bytes.push(refusal.code)
    }
  }

  bytes.put_be32(crc.crc32(0, bytes))
  bytes
}

fn put_ticket(edit bytes: List<u8>, ticket: Ticket) {
  bytes.put_be16(ticket.page)
  bytes.put_be64(ticket.issued)
  bytes.put_be64(ticket.seal)
}
