import ./rectangle { Rectangle }

fn after(time: Duration) -> MonotonicTime { MonotonicTime.distant_past() + time }

fn source(address: Str) -> Source { source_of(addr.parse(address) else panic("not an address")) }

expect source("::ffff:10.0.0.1") == source("10.0.0.1")
expect source("2001:db8:1:2::3") == source("2001:db8:1:4::5")
expect source("2001:db8:1::") != source("2001:db8:2::")

fn size_of(rectangles: [(Int, Int, Int, Int)]) -> JobSize {
  areas = rectangles.map(((left, top, width, height)) => Rectangle { left, top, width, height })
  size_of_clip(Clip { wants_rest: false, rectangles: areas })
}

// One baptism is small, but a large area isn't, and nor are many rows.
expect size_of([(320, 4910, 8370, 210)]) == :small and size_of([(0, 0, 1024, 2048)]) == :small
expect size_of([(0, 0, 1025, 2048)]) == :large and size_of([(0, 0, 1, 257); 8]) == :large

test "a source that takes more than its share waits, and nobody else does" {
  var throttle = Throttle {}
  throttle.charge(source("10.0.0.1"), :main, after(0ms), after(20ms))
  expect throttle.is_within_share(source("10.0.0.1"), after(20ms))

  throttle.charge(source("10.0.0.1"), :main, after(20ms), after(40ms))
  throttle.forget_paid_debts(after(40ms))
  expect throttle.is_within_share(source("10.0.0.2"), after(40ms))
  expect not throttle.is_within_share(source("10.0.0.1"), after(149ms))
  expect throttle.is_within_share(source("10.0.0.1"), after(150ms))

  throttle.forget_paid_debts(after(400ms))
  expect throttle.in_debt_until.is_empty()
}

test "a pause of the whole process doesn't shut a source out" {
  var throttle = Throttle {}
  throttle.charge(source("10.0.0.1"), :main, after(0s), after(1m))
  expect throttle.is_within_share(source("10.0.0.1"), after(1m))
}

test "small jobs that never stop leave half of the share for large ones" {
  var throttle = Throttle {}, express = 0, large = 0
  library = source("10.0.0.1")
  for millis in 0..100_000 {
    now = after(1ms * millis)
    if throttle.lane_for_turn(library, :large, now) is some(lane) {
      throttle.charge(library, lane, now, now + 25ms)
      large += 25
    } else if throttle.lane_for_turn(library, :small, now) is some(lane) {
      throttle.charge(library, lane, now, now + 1ms)
      express += 1
    }
  }

  expect express >= 4900 and large >= 4900 and express + large <= 10_000 + 50
}
