// Starts the server, and moves datagrams between it and the network.
import cli
import io
import net
import serving
import tasks
import ./layout { Side, max_side }
import ./scan/register
import ./server { Page, Reader, Server }
import ./ticket { Issuer }
import ./wire

// Requests only reach the server through `handle`, whose claims say which ones do.
claim never uses Server.handle except [handle]

// Nothing is sent, and no tile is counted as sent, except as those functions' claims say.
claim never uses Udp.reply except [handle, give_turn]
claim never uses give_turn except [send_tiles]
claim never uses Server.tiles_due except [give_turn]

// The secret that seals tickets is 16 bytes from the system's random numbers.
claim before Issuer.new(secret, _) {
  any Random.bytes(_) returned drawn { drawn == secret[..] }
}

// The pages are kept in memory, where this many pixels take about 1.4 GB.
const max_pixels = max_side * max_side

// How often to look for lost tiles when no datagrams are arriving.
const timer_interval = 50ms

// Even in a flood, the next round of tiles goes out after this many datagrams.
const max_datagrams_per_round = 256

type PageCount = Int where 1 <= it <= 1000  // All of them are drawn before the server listens.

// Serves made-up pages of a parish register as tiles, over UDP.
data Options is cli.Cli {
  listen: net.Address,   // where readers send their datagrams
  pages: PageCount = 4,  // how many pages the register has
  width: Side = 9000,    // of each page, in pixels
  height: Side = 6500,   // of each page, in pixels
} where pages * width * height <= max_pixels, "the pages have over 2^30 pixels in all"

// Handles the datagrams that are waiting, so that a new view takes effect before more tiles go out.
// Returns false if the socket has closed or the task was canceled.
fn receive(socket: net.Socket, edit server: Server) -> Bool {
  claim before handle(_, _, sender, _) {
    (last Udp.receive_now returned :ok(_, from) and from == sender)
      or (Udp.receive_now never called
        and last Udp.receive returned :ok(_, first)
        and first == sender)
  }

  var datagram = List<u8>()
  limit = if server.has_readers() { timer_interval } else { forever }
  match tasks.limit_waits(limit, () => Udp.receive(socket, edit datagram, wire.max_datagram_size)) {
    :ok(_, sender) => handle(socket, edit server, sender, datagram)
    :refused | :timed_out => return true
    :closed | :canceled | :malformed => return false
  }

  for _ in 1..max_datagrams_per_round {
    datagram.clear()
    :ok(_, sender) = Udp.receive_now(socket, edit datagram, wire.max_datagram_size) else break
    handle(socket, edit server, sender, datagram)
  }

  true
}

fn handle(socket: net.Socket, edit server: Server, sender: net.Peer, datagram: [u8]) {
  // The server only hears of an undamaged request, as it was written, and as coming from its
  // sender.
  claim before Server.handle(_, peer, request, _) {
    wire.is_intact(datagram) and wire.says(datagram, request) and peer == sender
  }

  // Every such request gets to it.
  claim if wire.decode(datagram) is not none { Server.handle called }

  // A forged sender gains nothing, since there's one reply at most, and it's the shorter of the
  // two.
  claim Udp.reply.calls.size <= 1 and Udp.reply_all never called
  claim before Udp.reply(_, to, bytes) { to == sender and bytes.size < datagram.size }
  claim before Udp.reply(_, _, bytes) {
    last Server.handle returned some(reply) and bytes == wire.datagram_of(reply)
  }

  request = wire.decode(datagram) else return
  reply = server.handle(sender, request, Clock.monotonic()) else return
  _ = Udp.reply(socket, sender, wire.encode(reply))  // If it's lost, the caller asks again.
}

// Runs a round, in which each reader has a turn.
fn send_tiles(socket: net.Socket, edit server: Server, now: MonotonicTime) {
  claim Server.start_round.calls.size == 1 and Udp.reply never called
  claim any Server.start_round(_, _) returned queue { give_turn.calls.size == queue.size }
  claim before give_turn(_, _, reader, began) {
    last Server.start_round returned queue
      and queue.get(give_turn.calls.size) == reader
      and began == now
  }

  for reader in server.start_round(now) { give_turn(socket, edit server, reader, now) }
}

fn give_turn(socket: net.Socket, edit server: Server, reader: Reader, began: MonotonicTime) {
  // A crowded round can take over a second, so a lapse is judged by a fresh look at the clock.
  claim Server.tiles_due.calls.size == 1 and Udp.reply never called
  claim before Server.tiles_due(_, its_reader, round_began, now) {
    its_reader == reader
      and round_began == began
      and last Clock.monotonic returned time
      and now == time
  }

  // Tiles count as sent once they're chosen, so they always go out, once and as they are.
  claim last Server.tiles_due returned due
    and Udp.reply_all.calls.size == if due is none { 0 } else { 1 }
  claim before Udp.reply_all(_, to, bytes, sizes) {
    last Server.tiles_due returned some(batch)
      and to == reader.peer
      and bytes == batch.bytes
      and sizes == batch.sizes
  }

  batch = server.tiles_due(reader, began, Clock.monotonic()) else return

  // A tile that can't be sent is never acknowledged, so it's retried like any that's lost.
  _ = Udp.reply_all(socket, reader.peer, batch.bytes, batch.sizes)
}

// Returns true if it was canceled, and false if the socket failed.
fn serve(socket: net.Socket, edit server: Server) -> Bool {
  claim never panics

  while receive(socket, edit server) and tasks.yield_now() {
    now = Clock.monotonic()
    server.forget_silent_readers(now)
    send_tiles(socket, edit server, now)
  }

  tasks.is_canceled()
}

fn new_secret() -> [u8; 16] {
  claim any Random.bytes(_) returned drawn { drawn == result[..] }

  var secret = [u8(0); 16]
  for i, byte in Random.bytes(16) { secret[i] = byte }
  secret
}

fn draw_page(number: u16, width: Side, height: Side) -> Page {
  // The heading and the scan are of the same page.
  claim result.heading == register.heading(number)
  claim any register.scan(page, _, _) returned scan {
    page == number and result.pyramid.levels[0] == scan
  }

  Page(register.heading(number), register.scan(number, width, height))
}

fn main() -> u8 {
  Options { listen: address, pages, width, height } = cli.read<Options>("tile-server") catch e {
    return cli.report(e)
  }

  var server = Server(
    List.filled_by(pages, i => draw_page(u16(i + 1), width, height)),
    Issuer(new_secret(), Clock.monotonic()),
  )

  _serving = serving.begin()
  socket = net.listen_udp(address.host, address.port) catch e {
    return io.report(1, "tile-server: {e}")
  }

  port = LocalPort.of_socket(socket) else panic("an open UDP socket has a port")
  Console.line("listening on {address.line_with_port(port)}")
  was_told_to_stop =
    tasks.cancel_when(() => serve(socket, edit server), () => { _ = Signal.wait_for_term() })
  if was_told_to_stop { 0 } else { io.report(1, "tile-server: the socket failed") }
}
