const ann = Endpoint { address: :v4(0x0a00_0001), port: 4000 }

fn after(time: Duration) -> MonotonicTime { MonotonicTime.distant_past() + time }

fn issuer(secret: u8 = 1) -> Issuer { Issuer([secret; 16], after(0s)) }

fn anns_ticket() -> Ticket { issuer().issue(3, ann, after(1m)) }

test "a ticket is good for thirty seconds" {
  expect issuer().accepts(anns_ticket(), ann, after(1m + 29.9s))
  expect not issuer().accepts(anns_ticket(), ann, after(1m + 30s))
}

test "a ticket is no good from another address or port, or at another server" {
  other = each(Endpoint { ..ann, address: :v4(0x0a00_0002) }, Endpoint { ..ann, port: 4001 })
  expect not issuer().accepts(anns_ticket(), other, after(1m))
  expect not issuer(secret: 2).accepts(anns_ticket(), ann, after(1m))
}

test "a ticket can't be altered" (forged: Ticket) {
  real = anns_ticket()
  altered = each(
    Ticket { ..real, page: forged.page },
    Ticket { ..real, issued: forged.issued },
    Ticket { ..real, seal: forged.seal },
  )
  expect issuer().accepts(altered, ann, after(1m)) == (altered == real)
}
