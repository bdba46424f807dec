// Shares out the time that goes into choosing tiles and checksumming clips. The largest view or
// clip takes milliseconds, and asking for it takes one small datagram, so without this one caller
// could starve the rest.
must not panic

import addr { Addr }

// A source gets a tenth of the server's time, and may be this far ahead of that.
const max_debt = 250ms

// Clips are handled ahead of turns. If they could use all of that, a flood would leave no turns.
const max_debt_for_clips = max_debt / 2

// No single job takes this long, unless the whole process was paused, which isn't the caller's
// fault.
const max_charge = 100ms

// An IPv4 address, or an IPv6 /48, since one caller often has many addresses in that.
pub type Source = v4(u32) | v6(u64)

pub fn source_of(address: Addr) -> Source {
  match address.unmapped() {
    :v4(bits) => :v4(bits)
    :v6(high, _) => :v6(high >> 16)
  }
}

// While a source is over its share, its small jobs can still take the express lane, so that they
// don't wait for large ones to be paid for. They count toward the share like any other, and only
// half of it can go that way, so the main lane always opens again.
pub table Lane | cost_factor: Int {
  main         | 10
  express      | 20
}

pub data Throttle { in_debt_until: Map<(Source, Lane), MonotonicTime> = Map() }

fn Throttle.debt(self, source: Source, lane: Lane, now: MonotonicTime) -> Duration {
  (@in_debt_until.get((source, lane)) else now) - now
}

// Whether the source is within its share.
pub fn Throttle.allows(self, source: Source, now: MonotonicTime) -> Bool {
  @debt(source, :main, now) <= max_debt
}

fn Throttle.lane(
  self,
  source: Source,
  is_small: Bool,
  limit: Duration,
  now: MonotonicTime,
) -> Lane? {
  if @debt(source, :main, now) <= limit { return :main }
  if is_small and @debt(source, :express, now) <= limit { :express } else { none }
}

pub fn Throttle.lane_for_turn(self, source: Source, is_small: Bool, now: MonotonicTime) -> Lane? {
  // No turn waits while its source is within its share, and no large one goes ahead otherwise.
  claim (result == :main) == @allows(source, now) and (is_small or result != :express)

  @lane(source, is_small, max_debt, now)
}

pub fn Throttle.lane_for_clip(self, source: Source, is_small: Bool, now: MonotonicTime) -> Lane? {
  claim is_small or result != :express

  @lane(source, is_small, max_debt_for_clips, now)
}

pub fn Throttle.charge(
  edit self,
  source: Source,
  started: MonotonicTime,
  ended: MonotonicTime,
  lane: Lane = :main,
) {
  time = min(ended - started, max_charge)
  @add_debt(source, :main, started, time)
  if lane is :express { @add_debt(source, :express, started, time) }
}

fn Throttle.add_debt(edit self, source: Source, lane: Lane, since: MonotonicTime, time: Duration) {
  edit until = @in_debt_until.get_or_insert((source, lane), since)
  until = max(until, since) + time * lane.cost_factor
}

pub fn Throttle.forget_paid_debts(edit self, now: MonotonicTime) {
  @in_debt_until.retain((_, until) => until > now)
}
