// These tests run the real main on a simulated network and clock.
import crc
import server/scenarios { checkpoint, send_sigterm, udp_connect_to, write_bytes }
import ./caller

with scenarios

// The register has two pages of 200 by 150 pixels, and the callers are Ann and Bo.
fn with_server(scenario: fn()) {
  scenarios.run(
    main,
    settings: ["--listen", "127.0.0.1:8090", "--pages", "2", "--width", "200", "--height", "150"],
    () => {
      for name in ["ann", "bo"] { udp_connect_to(name, 8090) }
      scenario()
    },
  )
}

// Sends a datagram, unless it's empty, and returns the next one that arrives within the limit.
fn send(name: Str, datagram: [u8], limit: Duration = 10ms) -> List<u8> {
  write_bytes(name, datagram, limit).bytes()
}

test "opening a page gives a ticket, a size and a checksum, in no more bytes than were sent" {
  with_server(() => {
    reply = send("ann", caller.open(2))
    checksum = crc.crc32(0, register.scan(2, 200, 150).pixels)
    expect reply == caller.with_checksum(concat([
      [0x81, 0, 2],
      reply[3..19],
      [0, 2, 0, 200, 0, 150],
      checksum.be_bytes(),
    ]))
    expect reply.size <= caller.open(2).size
  })
}

test "a page that the register lacks is refused" {
  with_server(() => {
    expect send("ann", caller.open(each(0, 3, 65_535))) == caller.refused(1)
  })
}

test "a datagram that isn't a request gets no reply" {
  with_server(() => {
    expect send("ann", "hello").is_empty()
    expect send("ann", caller.refused(1)).is_empty()
    expect send("ann", List.filled(2000, u8(1))).is_empty()
    expect not send("ann", caller.open(1)).is_empty()
  })
}

test "the server stops at once when it's told to" {
  with_server(() => {
    since = checkpoint()
    send_sigterm()
    expect since.exit_codes() == [0] and checkpoint().at - since.at < 1000
  })
}

test "a register that's too large is refused at the start" {
  scenarios.run(main, autostart: false, () => {
    size = each("--width 32769", "--height 0", "--pages 2 --width 32768 --height 32768")
    expect scenarios.run_command("--listen 127.0.0.1:8090 {size}").exit_code == 2
  })
}
