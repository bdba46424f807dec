// A ticket shows that a caller really gets datagrams at its address. Without one, a few bytes with
// a forged sender could have a whole page sent to somebody else. The server doesn't store the
// tickets that it gives out, so a flood of requests for them takes no memory.
must not panic

import addr { Endpoint }
import siphash

// How long a caller has to start or renew a reading. After that, its address may have gone to
// somebody else.
const lifetime = 30s

// A reading lapses once the newest ticket that was shown for it is this old.
const lapse_after = 1m

// `issued` is in microseconds since the server started, and tells a caller's tickets apart.
pub data Ticket { page: u16, issued: u64, seal: u64 }

pub type Issuer { secret: [u8; 16], pub readonly started: MonotonicTime }

pub fn Issuer.new(secret: [u8; 16], now: MonotonicTime) -> Issuer {
  claim result.secret == secret and result.started == now

  Issuer { secret, started: now }
}

pub fn Issuer.issue(self, page: u16, caller: Endpoint, now: MonotonicTime) -> Ticket {
  claim result.page == page and @has_sealed(result, caller)
  claim result.issued == (now - @started).micros().abs()

  issued = u64((now - @started).micros().abs())
  Ticket { page, issued, seal: @seal(page, issued, caller) }
}

pub fn Issuer.accepts(self, ticket: Ticket, caller: Endpoint, now: MonotonicTime) -> Bool {
  claim result == (@has_sealed(ticket, caller) and @age_in_micros(ticket, now) < 30_000_000)

  ticket.seal == @seal(ticket.page, ticket.issued, caller) and @is_younger(ticket, lifetime, now)
}

pub fn Issuer.has_lapsed(self, ticket: Ticket, now: MonotonicTime) -> Bool {
  claim result == (@age_in_micros(ticket, now) >= 60_000_000)

  not @is_younger(ticket, lapse_after, now)
}

fn Issuer.is_younger(self, ticket: Ticket, age: Duration, now: MonotonicTime) -> Bool {
  i128((now - @started).micros()) - i128(ticket.issued) < age.micros()
}

fn Issuer.seal(self, page: u16, issued: u64, caller: Endpoint) -> u64 {
  claim result == siphash.siphash_spec(@secret, sealed_message(page, issued, caller), 2, 4)

  var message = List<u8>()
  message.put_be16(page)
  message.put_be64(issued)
  message.put_be16(caller.port)
  message.extend(caller.address.bytes())
  siphash.siphash(@secret, message)
}

// Whether the ticket's seal is the one that this issuer's secret gives it for that address and
// port.
pub spec fn Issuer.has_sealed(self, ticket: Ticket, caller: Endpoint) -> Bool {
  opaque

  message = sealed_message(ticket.page, ticket.issued, caller)
  ticket.seal == siphash.siphash_spec(@secret, message, 2, 4)
}

pub spec fn Issuer.age_in_micros(self, ticket: Ticket, now: MonotonicTime) -> Int {
  (now - @started).micros() - ticket.issued
}

spec fn sealed_message(page: u16, issued: u64, caller: Endpoint) -> [u8] {
  address = match caller.address {
    :v4(bits) => big_endian_bytes(bits, 4)
    :v6(high, low) => big_endian_bytes(high, 8) + big_endian_bytes(low, 8)
  }

  big_endian_bytes(page, 2)
    + big_endian_bytes(issued, 8)
    + big_endian_bytes(caller.port, 2)
    + address
}

// No two tickets or callers share a message, so using a seal for another takes a break of SipHash.
pub proof fn a_seal_covers_everything(a: Ticket, ann: Endpoint, b: Ticket, bo: Endpoint) {
  require sealed_message(a.page, a.issued, ann) == sealed_message(b.page, b.issued, bo)
  claim a.page == b.page and a.issued == b.issued and ann == bo
}
