// README.md's tables of datagrams, for claims. They share no code with the reader or the writer.
part of wire

// Whether the datagram ends with the CRC-32 of the rest of it.
pub spec fn is_intact(datagram: [u8]) -> Bool {
  datagram.size >= 4
    and datagram.be32(datagram.size - 4) == crc.crc32_of(0, datagram[..datagram.size - 4])
}

// Whether the bytes before the datagram's checksum are this request.
pub spec fn says(datagram: [u8], request: Request) -> Bool {
  datagram.size >= 4 and spells(datagram[..datagram.size - 4], request)
}

spec fn spells(body: [u8], request: Request) -> Bool {
  match request {
    :open(page) => body.size == 44 and body[0] == 0x01 and body.be16(1) == page
    :view(ticket, sequence, view) => {
      body.size == 32
        and body[0] == 0x02
        and has_ticket_at(body, 1, ticket)
        and body.be32(19) == sequence
        and has_view(body, view)
    }
    :acknowledge(ticket, tiles) => {
      body.size == 19 + 5 * tiles.size
        and body[0] == 0x03
        and has_ticket_at(body, 1, ticket)
        and every i, tile in tiles { has_tile_at(body, 19 + 5 * i, tile) }
    }
    :close(ticket) => body.size == 19 and body[0] == 0x04 and has_ticket_at(body, 1, ticket)
    :renew(ticket, fresh) => {
      body.size == 37
        and body[0] == 0x05
        and has_ticket_at(body, 1, ticket)
        and has_ticket_at(body, 19, fresh)
    }
    :clip(ticket, sequence, clip) => {
      body.size >= 24
        and body[0] == 0x06
        and has_ticket_at(body, 1, ticket)
        and body.be32(19) == sequence
        and has_clip(body[23..], clip)
    }
    :contents(first, count, size) => {
      body.size >= 4
        and body[0] == 0x07
        and body.be16(1) == first
        and body[3] == count
        and body.size + 4 == size
    }
  }
}

spec fn has_ticket_at(body: [u8], at: Int, ticket: Ticket) -> Bool {
  0 <= at <= body.size - 18
    and body.be16(at) == ticket.page
    and body.be64(at + 2) == ticket.issued
    and body.be64(at + 10) == ticket.seal
}

spec fn has_view(body: [u8], given: View?) -> Bool {
  if body.size < 32 { return false }
  (level, x, y) = (body[23], number_at(body, 24), number_at(body, 26))
  (width, height) = (number_at(body, 28), number_at(body, 30))
  view = given
    else return not (level <= 10
      and x < 32_768
      and y < 32_768
      and 1 <= width <= 8192
      and 1 <= height <= 8192)

  view.level == level
    and view.x == x
    and view.y == y
    and view.width == width
    and view.height == height
}

spec fn has_tile_at(body: [u8], at: Int, tile: Tile) -> Bool {
  0 <= at <= body.size - 5
    and tile.level == body[at]
    and tile.column == number_at(body, at + 1)
    and tile.row == number_at(body, at + 3)
}

spec fn has_clip(fields: [u8], given: Clip?) -> Bool {
  if fields.size % 8 != 1 { return false }
  clip = given else return fields[0] > 1
  fields[0] == (if clip.wants_rest { 1 } else { 0 })
    and fields.size == 1 + 8 * clip.rectangles.size
    and every i, area in clip.rectangles { has_rectangle_at(fields, 1 + 8 * i, area) }
}

spec fn has_rectangle_at(fields: [u8], at: Int, area: Rectangle) -> Bool {
  area.left == number_at(fields, at)
    and area.top == number_at(fields, at + 2)
    and area.width == number_at(fields, at + 4)
    and area.height == number_at(fields, at + 6)
}

spec fn number_at(body: [u8], at: Int) -> Int {
  if 0 <= at <= body.size - 2 { 256 * body[at] + body[at + 1] } else { -1 }
}

pub spec fn datagram_of(reply: Reply) -> [u8] {
  body_of(reply) + big_endian_bytes(crc.crc32_of(0, body_of(reply)), 4)
}

spec fn body_of(reply: Reply) -> [u8] {
  match reply {
    :opened(ticket, page_count, layout, checksum) => {
      [0x81]
        + ticket_bytes(ticket)
        + two_bytes(page_count)
        + two_bytes(layout.width)
        + two_bytes(layout.height)
        + big_endian_bytes(checksum, 4)
    }
    :tile(ticket, tile, image) => {
      [0x82]
        + ticket_bytes(ticket)
        + [u8(tile.level)]
        + two_bytes(tile.column)
        + two_bytes(tile.row)
        + two_bytes(image.width)
        + two_bytes(image.height)
        + image.pixels
    }
    :refused(refusal, none) => [0x83, reason_of(refusal)]
    :refused(refusal, some(ticket)) => [0x83, reason_of(refusal)] + ticket_bytes(ticket)
    :clipped(ticket, sequence, checksums) => {
      [0x84]
        + ticket_bytes(ticket)
        + big_endian_bytes(sequence, 4)
        + checksums.flat_map(checksum => big_endian_bytes(checksum, 4))
    }
    :listed(page_count, first, headings) => {
      [0x85]
        + two_bytes(page_count)
        + two_bytes(first)
        + headings.flat_map(heading => [u8(heading.size)] + heading.bytes)
    }
  }
}

spec fn reason_of(refusal: Refusal) -> u8 {
  match refusal {
    :no_such_page => 1
    :bad_ticket => 2
    :bad_view => 3
    :busy => 4
    :renew => 5
    :bad_clip => 6
  }
}

spec fn ticket_bytes(ticket: Ticket) -> [u8] {
  two_bytes(ticket.page) + big_endian_bytes(ticket.issued, 8) + big_endian_bytes(ticket.seal, 8)
}

spec fn two_bytes(number: Int) -> [u8] { big_endian_bytes(number, 2) }
