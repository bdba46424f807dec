// Opening a page, the limit on open pages, and closing one.
import crc
import server/scenarios
import ../caller
import ../scan/register
import ./scene { small_register, top_left, visit, with_server }

with scenarios

test "opening a page gives a ticket, a size and a checksum, in no more bytes than were sent" {
  with_server(small_register, () => {
    [reply] = visit().ask(caller.open(2)) else panic("an open gets one reply")
    checksum = crc.crc32(0, register.scan(2, 200, 150).pixels)
    expect reply == caller.with_checksum(concat([
      [0x81, 0, 2],
      reply[3..19],
      [0, 2, 0, 200, 0, 150],
      checksum.be_bytes(),
    ]))
    expect reply.size <= caller.open(2).size
  })
}

test "a page that the register lacks is refused" {
  with_server(small_register, () => {
    expect visit().ask(caller.open(each(0, 3, 65_535))) == [caller.refused(1)]
  })
}

test "one address can have 32 pages open, and closing one makes room" {
  with_server(small_register, () => {
    neighbors = List.filled_by(32, _ => visit())
    for neighbor in neighbors { expect not neighbor.look_at(1, top_left).is_empty() }

    ann = visit()
    expect ann.ask(caller.view(ann.ticket, 1, top_left)) == [caller.refused(4, ann.ticket)]
    neighbors[0].send(caller.close(neighbors[0].ticket))
    expect ann.look_at(1, top_left).size == 32
  })
}

test "closing stops the tiles, but only if the reader asks for it" {
  with_server(small_register, () => {
    (ann, bo) = (visit(), visit())
    _ = ann.look_at(1, top_left)
    expect bo.ask(caller.close(ann.ticket)).is_empty()
    expect not ann.retries().is_empty()
    expect ann.exchange(caller.close(ann.ticket), limit: 10s).is_empty()
  })
}
