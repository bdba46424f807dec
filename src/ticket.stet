// A ticket shows that a caller really gets datagrams at its address. Without one, a few bytes with
// a forged sender could have a whole page sent to somebody else. The server doesn't store the
// tickets that it gives out, so a flood of requests for them takes no memory.
must not panic

import addr { Endpoint }
import siphash

// How long a caller has to start reading. After that, its address may have gone to somebody else.
const lifetime = 30s

// `issued` is in microseconds since the server started, and tells a caller's tickets apart.
pub data Ticket { page: u16, issued: u64, seal: u64 }

pub type Issuer { secret: [u8; 16], started: MonotonicTime }

pub fn Issuer.new(secret: [u8; 16], now: MonotonicTime) -> Issuer {
  Issuer { secret, started: now }
}

pub fn Issuer.issue(self, page: u16, caller: Endpoint, now: MonotonicTime) -> Ticket {
  issued = u64((now - @started).micros().abs())
  Ticket { page, issued, seal: @seal(page, issued, caller) }
}

pub fn Issuer.accepts(self, ticket: Ticket, caller: Endpoint, now: MonotonicTime) -> Bool {
  age = i128((now - @started).micros()) - i128(ticket.issued)
  ticket.seal == @seal(ticket.page, ticket.issued, caller) and age < lifetime.micros()
}

fn Issuer.seal(self, page: u16, issued: u64, caller: Endpoint) -> u64 {
  var message = List<u8>()
  message.put_be16(page)
  message.put_be64(issued)
  message.put_be16(caller.port)
  message.extend(caller.address.bytes())
  siphash.siphash(@secret, message)
}
