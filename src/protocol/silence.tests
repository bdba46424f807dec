// What counts as speaking, and what becomes of a reader who doesn't.
import server/scenarios { wait }
import ../caller
import ./scene { at, small_register, top_left, visit, whole_page, with_server }

with scenarios

test "a silent reader is remembered for a minute, and then has to start again" {
  with_server(small_register, () => {
    var ann = visit()
    _ = ann.exchange(caller.acknowledge(ann.ticket, ann.look_at(1, top_left)))
    wait(58s)
    _ = ann.burst()
    expect ann.look_at(1, top_left)[0].level == 0

    wait(61s)
    _ = ann.burst()
    expect ann.ask(caller.view(ann.ticket, 1, top_left)) == [caller.refused(2, ann.ticket)]
    ann.ticket = ann.open()
    expect ann.look_at(1, top_left)[0] == at(3, 0, 0)
  })
}

test "a reader who only acknowledges tiles isn't taken to be silent" {
  with_server(small_register, () => {
    ann = visit()
    tiles = ann.look_at(1, whole_page)
    for i, tile in tiles[..18] {
      // It answers the fourth retry at once, since a late answer would slow the pace.
      for _ in 0..4 { expect ann.retries() == tiles[i..] }
      _ = ann.exchange(caller.acknowledge(ann.ticket, [tile]))
      _ = ann.exchange(caller.renew(ann.ticket, ann.open()))
    }

    expect ann.retries() == tiles[18..]
  })
}

test "only a clip that's answered with checksums ends a silence" {
  with_server(small_register, () => {
    ann = visit()
    _ = ann.look_at(1, top_left)
    expect ann.ask(caller.clip(ann.ticket, 2, 0, [])) == [caller.clipped(ann.ticket, 2, [])]
    wait(6s)
    _ = ann.burst()

    expect ann.ask(caller.clip(ann.ticket, 1, 0, [])).is_empty()
    expect ann.ask(caller.clip(ann.ticket, 3, 2, [])) == [caller.refused(6, ann.ticket)]
    expect ann.retries().is_empty()
    ann.send(caller.clip(ann.ticket, 2, 0, []))
    expect ann.next_datagram(limit: 10ms) == caller.clipped(ann.ticket, 2, [])
    expect ann.retries() == [at(3, 0, 0), at(2, 0, 0), at(1, 0, 0), at(0, 0, 0)]
  })
}
