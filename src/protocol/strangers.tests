// Damaged datagrams, nonsense and forged tickets (rules 6 and 7).
import server/scenarios
import ../caller
import ./scene { bottom_right, small_register, top_left, visit, with_server }

with scenarios

type RequestKind = u8 where it <= 7

test "a datagram that isn't a request gets no reply" {
  with_server(small_register, () => {
    ann = visit()
    expect ann.ask("hello").is_empty()
    expect ann.ask(caller.refused(1)).is_empty()
    expect ann.ask(List.filled(2000, u8(1))).is_empty()
    expect not ann.ask(caller.open(1)).is_empty()
  })
}

test "a view, an acknowledgment, a clip or a close with a wrong checksum changes nothing" {
  with_server(small_register, () => {
    ann = visit()
    tiles = ann.look_at(1, top_left)
    var datagram = each(
      caller.view(ann.ticket, 2, bottom_right),
      caller.acknowledge(ann.ticket, tiles),
      caller.clip(ann.ticket, 1, 0, []),
      caller.close(ann.ticket),
    )
    last = datagram.size - 1
    datagram[last] ^= 1
    expect ann.exchange(datagram).is_empty()
    expect ann.retries()[..4] == tiles[..4]
  })
}

test "no well-sealed nonsense stops the server" (requests: List<(RequestKind, List<u8>)>) {
  with_server(small_register, () => {
    ann = visit()
    _ = ann.look_at(1, top_left)
    for (kind, fields) in requests {
      size = match kind {
        2 => 13
        5 => 18
        6 => 5 + fields.size / 16 * 8
        else => fields.size / 5 * 5
      }

      ann.send(caller.with_checksum(concat([[kind], ann.ticket, fields.first_items(size)])))
      _ = ann.listen(until: ann.time() + 10ms)
    }

    expect visit().look_at(1, top_left).size == 32
  })
}

test "somebody else's ticket brings no tiles, and doesn't disturb its owner" {
  with_server(small_register, () => {
    (ann, bo) = (visit(), visit())
    tiles = ann.look_at(1, top_left)
    expect bo.ask(caller.view(ann.ticket, 2, bottom_right)) == [caller.refused(2, ann.ticket)]
    expect bo.ask(caller.acknowledge(ann.ticket, tiles)).is_empty()
    expect ann.burst().is_empty()
  })
}

test "a ticket with any byte changed is refused, whether or not its reading has begun" {
  with_server(small_register, () => {
    ann = visit()
    if each(false, true) { _ = ann.look_at(1, top_left) }
    for i in 0..18 {
      var forged = copy ann.ticket
      forged[i] ^= 3  // In the page's number, this turns 1 into 2.
      expect ann.ask(caller.view(forged, 2, bottom_right)) == [caller.refused(2, forged)]
    }
  })
}

test "a ticket is no good after a restart, since each run has a secret of its own" {
  with_server(small_register, () => {
    var ann = visit()
    scenarios.kill()
    scenarios.start([])
    expect ann.ask(caller.view(ann.ticket, 1, top_left)) == [caller.refused(2, ann.ticket)]
    ann.ticket = ann.open()
    expect ann.look_at(1, top_left).size == 32
  })
}
