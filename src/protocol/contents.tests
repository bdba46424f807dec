// The table of contents (rules 10 and 11).
import server/scenarios
import ../caller
import ./scene { Register, visit, with_server }

with scenarios

fn register_of(pages: Int) -> Register { Register { pages, width: 100, height: 100 } }

fn expect_contents(request: [u8], size: Int, answer: List<u8>) {
  expect visit().ask(request) == [answer] and answer.size == size
}

test "the contents list each page's year, whatever the padding, and stop at the register's end" {
  with_server(register_of(4), () => {
    all = caller.listed(4, 1, [1831, 1832, 1833, 1834])
    expect all.be32(181) == 0x8047_e11c
    expect_contents(caller.contents(1, 4, 200), 185, all)
    expect_contents(caller.contents(1, 4, 200, padding: 0xff), 185, all)
    expect_contents(caller.contents(3, 1, 100), 53, caller.listed(4, 3, [1833]))
    expect_contents(caller.contents(3, 255, 1200), 97, caller.listed(4, 3, [1833, 1834]))
  })
}

test "a long register's contents come a datagram at a time" {
  with_server(register_of(60), () => {
    years = List.filled_by(27, i => 1831 + i)
    expect_contents(caller.contents(1, 255, 1200), 1197, caller.listed(60, 1, years))
    expect_contents(caller.contents(55, 255, 1200), 273, caller.listed(60, 55, years[4..10]))
    expect_contents(caller.contents(49, 3, 1200), 141, caller.listed(60, 49, [1879, 1830, 1831]))
  })
}

test "contents from a page that the register lacks are refused, and a malformed request is ignored" {
  with_server(register_of(4), () => {
    for size in [8, 200] {
      expect_contents(caller.contents(0, 1, size), 6, caller.refused(1))
      expect_contents(caller.contents(5, 1, size), 6, caller.refused(1))
      expect_contents(caller.contents(65_535, 255, size), 6, caller.refused(1))
    }

    var damaged = caller.contents(1, 1, 200)
    damaged[199] ^= 1
    for request in [caller.contents(1, 0, 200), caller.contents(5, 0, 200), damaged] {
      expect visit().ask(request).is_empty()
    }
  })
}

test "the contents are always shorter than the request, and no heading is cut short for that" {
  years = [1831, 1832, 1833, 1834]
  with_server(register_of(4), () => {
    for size in [8, 9] { expect visit().ask(caller.contents(1, 4, size)).is_empty() }
    for (size, count) in [(10, 0), (53, 0), (54, 1), (97, 1), (98, 2), (185, 3), (186, 4)] {
      expect visit().ask(caller.contents(1, 4, size)) == [caller.listed(4, 1, years[..count])]
    }
  })
}

test "asking for the contents doesn't count as speaking" {
  with_server(register_of(4), () => {
    ann = visit()
    expect not ann.watch(until: 1s).tiles.is_empty()
    for second in 1..10 {
      ann.send(caller.contents(1, 4, 200))
      post = ann.listen(until: 1s * second + 1s)
      expect post.others == [caller.listed(4, 1, [1831, 1832, 1833, 1834])]
      expect post.tiles.is_empty() == (second >= 5)
    }
  })
}
