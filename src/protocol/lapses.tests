// Readings that lapse, and renewals (rule 8).
import server/scenarios
import ../caller
import ../view { View }
import ./scene { Post, Visit, at, bottom_right, small_register, visit, with_server }

with scenarios

// Repeats its view every second.
fn Visit.stay(self, until: Duration) -> Post {
  var post = Post {}
  while @time() < until {
    more = @watch(until: min(@time() + 1s, until))
    post.tiles.append(more.tiles)
    post.others.append(more.others)
  }

  post
}

type Flaw = other_page | other_port | too_old | bad_seal | other_sender | bad_checksum | too_long

test "views alone bring tiles for 60 seconds, then refusals, and then the reading is forgotten" {
  with_server(small_register, () => {
    ann = visit()
    for second in 0..=120 by 5 {
      post = ann.watch(until: 1s * second + 5s)
      expect post.tiles.is_empty() == (second >= 60)
      if second < 60 { expect post.others.is_empty() }
      if 60 <= second <= 110 { expect post.others == [caller.refused(5, ann.ticket)] }
      if second == 120 { expect post.others == [caller.refused(2, ann.ticket)] }
    }

    expect caller.refused(5, ann.ticket).size == 24
  })
}

test "acknowledgments keep a lapsed reading's place, but bring it no tiles" {
  with_server(small_register, () => {
    ann = visit()
    for second in 0..=130 by 5 {
      ann.send(caller.acknowledge(ann.ticket, [at(3, 0, 0)]))
      post = ann.watch(until: 1s * second + 5s)
      expect post.tiles.is_empty() == (second >= 60)
      expect post.others == if second < 60 { [] } else { [caller.refused(5, ann.ticket)] }
    }
  })
}

test "a renewal puts off the lapse, and one with an older ticket doesn't bring it back" {
  with_server(small_register, () => {
    ann = visit()
    _ = ann.stay(until: 30s)
    older = ann.open()
    _ = ann.stay(until: 40s)
    newer = ann.open()
    _ = ann.stay(until: 45s)
    ann.send(caller.renew(ann.ticket, newer))
    expect ann.stay(until: 50s).others.is_empty()
    ann.send(caller.renew(ann.ticket, older))
    expect ann.stay(until: 99s).others.is_empty()
    expect not ann.stay(until: 100s).tiles.is_empty()
    expect ann.stay(until: 110s).tiles.is_empty()
  })
}

test "a renewal revives a lapsed reading with nothing lost" {
  with_server(small_register, () => {
    ann = visit()
    _ = ann.stay(until: 59s)
    held = [at(3, 0, 0), at(1, 3, 2), at(0, 0, 0)]
    ann.send(caller.acknowledge(ann.ticket, held))
    _ = ann.listen(until: 70s)

    ann.send(caller.view(ann.ticket, 2, bottom_right))
    ann.send(caller.view(ann.ticket, 3, View { ..bottom_right, x: 200 }))
    refusals = [caller.refused(5, ann.ticket), caller.refused(3, ann.ticket)]
    expect ann.listen(until: 70.1s) == Post { others: refusals }

    // It hasn't spoken since 59 seconds, and a renewal doesn't count.
    ann.send(caller.renew(ann.ticket, ann.open()))
    expect ann.listen(until: 70.2s) == Post {}
    ann.send(caller.view(ann.ticket, 2, bottom_right))
    tiles = ann.listen(until: 70.21s).tiles
    expect tiles[..3] == [at(2, 1, 1), at(0, 6, 4), at(0, 1, 0)]
    expect tiles.all(tile => not held.has(tile))
  })
}

test "a renewal with any flaw is ignored" {
  with_server(small_register, () => {
    (ann, bo) = (visit(), visit())
    _ = ann.stay(until: 20s)
    too_old = ann.open()
    _ = ann.stay(until: 50s)
    var fresh = ann.open()
    good = caller.renew(ann.ticket, fresh)
    fresh[17] ^= 1
    match each(Flaw.all) {
      :other_page => ann.send(caller.renew(ann.ticket, ann.open(page: 2)))
      :other_port => ann.send(caller.renew(ann.ticket, bo.open()))
      :too_old => ann.send(caller.renew(ann.ticket, too_old))
      :bad_seal => ann.send(caller.renew(ann.ticket, fresh))
      :other_sender => bo.send(good)
      :bad_checksum => ann.send(concat([good[..40], [good[40] ^ 1]]))
      :too_long => ann.send(caller.with_checksum(concat([good[..37], [0]])))
    }

    expect ann.stay(until: 59.9s).others.is_empty()
    expect bo.listen(until: 60s) == Post {}
    _ = ann.listen(until: 60.1s)
    expect ann.watch(until: 65s) == Post { others: [caller.refused(5, ann.ticket)] }
  })
}
