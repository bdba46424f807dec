// Shares out the time that goes into choosing tiles and checksumming clips. The largest view or
// clip takes milliseconds, and asking for it takes one small datagram, so without this one caller
// could starve the rest.
must not panic

import addr { Addr }

// A source gets a tenth of the server's time, and may be this far ahead of that.
const cost_factor = 10
const max_debt = 250ms

// Clips are handled ahead of turns. If they could use all of that, a flood would leave no turns.
const max_debt_for_clips = max_debt / 2

// No single job takes this long, unless the whole process was paused, which isn't the caller's
// fault.
const max_charge = 100ms

// An IPv4 address, or an IPv6 /48, since one caller often has many addresses in that.
pub type Source = v4(u32) | v6(u64)

pub fn source_of(address: Addr) -> Source {
  match address.unmapped() {
    :v4(bits) => :v4(bits)
    :v6(high, _) => :v6(high >> 16)
  }
}

pub data Throttle { in_debt_until: Map<Source, MonotonicTime> = Map() }

fn Throttle.debt(self, source: Source, now: MonotonicTime) -> Duration {
  (@in_debt_until.get(source) else now) - now
}

pub fn Throttle.allows(self, source: Source, now: MonotonicTime) -> Bool {
  @debt(source, now) <= max_debt
}

pub fn Throttle.allows_clips(self, source: Source, now: MonotonicTime) -> Bool {
  @debt(source, now) <= max_debt_for_clips
}

pub fn Throttle.charge(edit self, source: Source, started: MonotonicTime, ended: MonotonicTime) {
  edit until = @in_debt_until.get_or_insert(source, started)
  until = max(until, started) + min(ended - started, max_charge) * cost_factor
}

pub fn Throttle.forget_paid_debts(edit self, now: MonotonicTime) {
  @in_debt_until.retain((_, until) => until > now)
}
