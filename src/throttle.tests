fn after(time: Duration) -> MonotonicTime { MonotonicTime.distant_past() + time }

fn source(address: Str) -> Source { source_of(addr.parse(address) else panic("not an address")) }

expect source("::ffff:10.0.0.1") == source("10.0.0.1")
expect source("2001:db8:1:2::3") == source("2001:db8:1:4::5")
expect source("2001:db8:1::") != source("2001:db8:2::")

test "a source that takes more than its share waits, and nobody else does" {
  var throttle = Throttle {}
  throttle.charge(source("10.0.0.1"), after(0ms), after(20ms))
  expect throttle.allows(source("10.0.0.1"), after(20ms))

  throttle.charge(source("10.0.0.1"), after(20ms), after(40ms))
  throttle.forget_paid_debts(after(40ms))
  expect throttle.allows(source("10.0.0.2"), after(40ms))
  expect not throttle.allows(source("10.0.0.1"), after(149ms))
  expect throttle.allows(source("10.0.0.1"), after(150ms))

  throttle.forget_paid_debts(after(400ms))
  expect throttle.in_debt_until.is_empty()
}

test "a pause of the whole process doesn't shut a source out" {
  var throttle = Throttle {}
  throttle.charge(source("10.0.0.1"), after(0s), after(1m))
  expect throttle.allows(source("10.0.0.1"), after(1m))
}

test "small jobs that never stop leave half of the share for large ones" {
  var throttle = Throttle {}, express = 0, large = 0
  library = source("10.0.0.1")
  for millis in 0..100_000 {
    now = after(1ms * millis)
    if throttle.lane_for_turn(library, false, now) is some(lane) {
      throttle.charge(library, now, now + 25ms, lane)
      large += 25
    } else if throttle.lane_for_turn(library, true, now) is some(lane) {
      throttle.charge(library, now, now + 1ms, lane)
      express += 1
    }
  }

  expect express >= 4900 and large >= 4900 and express + large <= 10_000 + 50
}
