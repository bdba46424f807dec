// The order of tiles as a view moves, and views that are refused (rules 1 to 3).
import server/scenarios
import ../caller
import ../view { View }
import ./scene { at, bottom_right, small_register, top_left, visit, with_server }

with scenarios

test "a view brings a rough picture, then its detail, and then the rest of the page" {
  with_server(small_register, () => {
    tiles = visit().look_at(1, bottom_right)
    expect tiles[..5] == [at(3, 0, 0), at(2, 1, 1), at(1, 3, 2), at(0, 6, 4), at(2, 0, 0)]
    expect tiles.size == 32
  })
}

test "after a pan, the new view goes ahead of the old one's retries" {
  with_server(small_register, () => {
    ann = visit()
    lost = ann.look_at(1, top_left)
    expect ann.look_at(2, bottom_right) == [at(0, 6, 4)]
    expect ann.exchange(caller.acknowledge(ann.ticket, [at(3, 0, 0), at(0, 6, 4)])).size == 1

    retries = ann.retries()
    expect retries[..3] == [at(2, 1, 1), at(1, 3, 2), at(0, 0, 0)]
    expect lost.has(at(1, 0, 0)) and not retries.has(at(1, 0, 0))
  })
}

test "a view that's waiting behind an acknowledgment takes effect before more tiles go out" {
  with_server(small_register, () => {
    ann = visit()
    tiles = ann.look_at(1, top_left)
    expect tiles.size == 32
    ann.send_together(
      caller.acknowledge(ann.ticket, tiles),
      caller.view(ann.ticket, 2, bottom_right),
    )
    expect ann.next_piece().tile == at(0, 6, 4)
  })
}

test "a view that's off the page is refused, whether or not it's the first" {
  with_server(small_register, () => {
    ann = visit()
    if each(false, true) { _ = ann.look_at(1, top_left) }
    view =
      each(View { ..top_left, x: 200 }, View { ..top_left, y: 150 }, View { ..top_left, level: 4 })
    expect ann.ask(caller.view(ann.ticket, 2, view)) == [caller.refused(3, ann.ticket)]
  })
}

test "a refused view leaves the previous one in force, and doesn't use up its number" {
  with_server(small_register, () => {
    ann = visit()
    tiles = ann.look_at(1, top_left)
    view = each(
      View { ..bottom_right, x: 200 },
      View { ..bottom_right, y: 150 },
      View { ..bottom_right, level: 4 },
    )
    expect ann.ask(caller.view(ann.ticket, 9, view)) == [caller.refused(3, ann.ticket)]
    expect ann.burst().is_empty()
    expect ann.retries()[..4] == tiles[..4]
    expect ann.look_at(2, bottom_right) == [at(2, 1, 1), at(1, 3, 2), at(0, 6, 4)]
  })
}
