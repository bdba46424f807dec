// What the tests of the protocol share: the real main on a simulated network and clock, and a
// reader who calls it.
import net
import tasks
import server/scenarios
import ../caller { Piece }
import ../layout { Tile }
import ../main
import ../view { View }

pub data Register { pages: Int, width: Int, height: Int }

// Each of its pages has 52 tiles, in four levels.
pub const small_register = Register { pages: 2, width: 200, height: 150 }

// Each of these shows one tile at each of that page's levels.
pub const top_left = View { level: 0, x: 16, y: 16, width: 32, height: 32 }
pub const bottom_right = View { level: 0, x: 199, y: 149, width: 8, height: 8 }

// This shows all of them.
pub const whole_page = View { level: 0, x: 100, y: 75, width: 200, height: 150 }

pub const full_page = Register { pages: 1, width: 9000, height: 6500 }

// This shows just that page's top tile.
pub const overview = View { level: 9, x: 0, y: 0, width: 1, height: 1 }

pub fn at(level: Int, column: Int, row: Int) -> Tile { Tile { level, column, row } }

pub fn with_server(register: Register, scene: fn()) {
  Register { pages, width, height } = register
  options = "--listen 127.0.0.1:8090 --pages {pages} --width {width} --height {height}"
  scenarios.run(main.main, settings: options.words().list(), scene)
}

// A reader with a port of its own. Its times are from its first ticket's issue.
pub type Visit { socket: net.Socket, pub ticket: List<u8>, started: MonotonicTime }

// What arrived: the tiles, and the datagrams that were something else.
pub data Post { tiles: List<Tile> = [], others: List<List<u8>> = [] }

// Opens the page, but doesn't start to read it.
pub fn visit(page: u16 = 1) -> Visit {
  :ok(socket) = Udp.connect("127.0.0.1", 8090) else panic("couldn't connect")
  var reader = Visit { socket, ticket: [], started: Clock.monotonic() }
  reader.ticket = reader.open(page)
  reader.started = Clock.monotonic()
  reader
}

pub fn Visit.time(self) -> Duration { Clock.monotonic() - @started }

pub fn Visit.send(self, datagram: [u8]) { _ = Udp.write(@socket, datagram) }

// The second is already waiting when the server reads the first.
pub fn Visit.send_together(self, first: [u8], second: [u8]) {
  _ = Udp.write_all(@socket, concat([first, second]), [first.size, second.size])
}

pub fn Visit.receive(self, limit: Duration) -> List<u8>? {
  var datagram = List<u8>()
  :ok(_, _) =
    tasks.limit_waits(limit, () => Udp.receive(@socket, edit datagram, 1200)) else return none
  datagram
}

pub fn Visit.next_datagram(self, limit: Duration = forever) -> List<u8> {
  @receive(limit) else panic("nothing arrived")
}

pub fn Visit.next_piece(self, limit: Duration = forever) -> Piece {
  caller.piece(@ticket, @next_datagram(limit))
}

// Opens a page, and returns the ticket. Any tiles that come first are dropped.
pub fn Visit.open(self, page: u16 = 1) -> List<u8> {
  @send(caller.open(page))
  loop {
    datagram = @next_datagram()
    if datagram[0] == 0x81 { return datagram[1..19] }
  }
}

// Returns all that arrives by that time.
pub fn Visit.listen(self, until: Duration) -> Post {
  var post = Post {}
  while @time() < until {
    datagram = @receive(until - @time()) else continue
    if datagram[0] == 0x82 {
      post.tiles.push(caller.piece(@ticket, datagram).tile)
    } else {
      post.others.push(datagram)
    }
  }

  post
}

// Returns the replies that arrive at once, which mustn't be tiles.
pub fn Visit.ask(self, datagram: [u8]) -> List<List<u8>> {
  @send(datagram)
  post = @listen(until: @time() + 10ms)
  expect post.tiles.is_empty()
  post.others
}

// Returns the next burst, if it begins within the limit. It mustn't have anything but tiles.
pub fn Visit.burst(self, limit: Duration = 1ms) -> List<Piece> {
  var pieces = List<Piece>()
  while @receive(if pieces.is_empty() { limit } else { 1ms }) is some(datagram) {
    pieces.push(caller.piece(@ticket, datagram))
  }

  pieces
}

// Returns the tiles that the datagram brings.
pub fn Visit.exchange(self, datagram: [u8], limit: Duration = 1ms) -> List<Tile> {
  @send(datagram)
  @burst(limit).map(piece => piece.tile)
}

pub fn Visit.look_at(self, sequence: u32, view: View) -> List<Tile> {
  @exchange(caller.view(@ticket, sequence, view))
}

// Says nothing, and returns the tiles that arrive when those in flight time out.
pub fn Visit.retries(self) -> List<Tile> { @burst(limit: 1.1s).map(piece => piece.tile) }

// Sends its first view, or repeats it, and returns all that arrives by that time.
pub fn Visit.watch(self, until: Duration, view: View = top_left) -> Post {
  @send(caller.view(@ticket, 1, view))
  @listen(until)
}
