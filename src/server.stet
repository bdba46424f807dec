// The register's pages and everyone who is reading them. It doesn't use the network itself.
must not panic

part server_rules

import addr { Endpoint }
import crc
import net { Peer }
import ./clip { Clip }
import ./image { Image }
import ./layout { Tile }
import ./pyramid { Pyramid }
import ./reading { Reading }
import ./throttle { Lane, Source, Standing, Throttle, size_of_clip, size_of_turn, source_of }
import ./ticket { Issuer, Ticket }
import ./view { View }
import ./wire { Batch, DatagramSize, Heading, HeadingCount, Refusal, Reply, Request }

const max_sessions = 256
const max_sessions_per_source = 32

// This is longer than a ticket lasts, so a reader who comes back is told that it has to start
// again.
const forget_after = 1m

// The checksum is of the whole scan, so that a reader can check the copy that it has put together.
pub type Page {
  pub readonly heading: Heading,
  pub readonly pyramid: Frozen<Pyramid>,
  checksum: u32,
}
  claim @checksum == crc.crc32_of(0, @pyramid.levels[0].pixels)

pub fn Page.new(take heading: Heading, take scan: Image) -> Page {
  claim result.heading == heading and result.pyramid.levels[0] == scan

  checksum = crc.crc32(0, scan.pixels)
  Page { heading, pyramid: Frozen.of(Pyramid(scan)), checksum }
}

pub type Pages = List<Page> where it.size <= 65_535

// A ticket only counts from the address and port that it was issued to.
pub data Reader { peer: Peer, ticket: Ticket }

type Session {
  source: Source,
  pyramid: Frozen<Pyramid>,
  reading: Reading,
  newest_ticket: Ticket,  // Its first, or one that it was renewed with.
  standing: Standing,
}
  claim @reading.layout() == @pyramid.layout and @reading.view.is_on(@pyramid.layout)

fn Session.acknowledge(edit self, tiles: [Tile], now: MonotonicTime) {
  claim @source == old @source and @pyramid == old @pyramid and @newest_ticket == old @newest_ticket
  claim @reading.has_settled(old @reading, tiles) and (tiles.is_empty() or @reading.heard_at == now)

  for at, tile in tiles {
    invariant @reading.has_settled(old @reading, tiles[..at])
      and (at == 0 or @reading.heard_at == now)

    @reading.acknowledge(tile, now)
  }
}

pub type Server {
  pages: Pages,
  issuer: Issuer,
  sessions: Map<Reader, Session> = Map(),
  throttle: Throttle = Throttle {},
}
  claim @sessions.size <= 256
  claim every source: Source { @sessions_from(source) <= 32 }

  // Every reader has shown tickets that were sealed for its own address and port.
  claim every reader, session in @sessions {
    reader.peer.endpoint() is some(caller)
      and @issuer.has_sealed(reader.ticket, caller)
      and @issuer.has_sealed(session.newest_ticket, caller)
      and session.source == source_of(caller.address)
  }

  // It's reading the page that the ticket names.
  claim every reader, session in @sessions {
    @pages.get(reader.ticket.page - 1) is some(page) and session.pyramid == page.pyramid
  }

pub fn Server.new(take pages: Pages, issuer: Issuer) -> Server {
  claim result.pages == pages and result.issuer == issuer and result.sessions.is_empty()

  Server { pages, issuer }
}

pub fn Server.has_readers(self) -> Bool { not @sessions.is_empty() }

// Returns the reply, if the request has one. Tiles come from `tiles_due`.
pub fn Server.handle(edit self, peer: Peer, request: Request, now: MonotonicTime) -> Reply? {
  claim @pages == old @pages and @issuer == old @issuer

  // A request can only start, change or end its own sender's reading, with the ticket that it has.
  claim every reader: Reader {
    if reader.peer != peer or request.ticket() != reader.ticket {
      identical(@sessions.get(reader), (old @sessions).get(reader))
    }
  }

  // Opening a page changes nothing, and nor does a request that's refused.
  claim if result is some(:opened(_, _, _, _) | :refused(_, _)) { identical(self, old self) }

  claim match request {
    _ if peer.endpoint() is none => result is none and identical(self, old self)
    :open(number) => result is some(reply) and @answers_open(peer, number, now, reply)
    :view(ticket, sequence, view) => {
      reader = Reader { peer, ticket }
      if (old self).objection(reader, view, now) is some(refusal) {
        result == :refused(refusal, ticket)
      } else {
        result is none and @has_taken_view(old self, reader, sequence, view, now)
      }
    }
    :acknowledge(ticket, tiles) => {
      result is none and @has_taken_acknowledgment(old self, Reader { peer, ticket }, tiles, now)
    }
    :close(ticket) => result is none and not @sessions.has(Reader { peer, ticket })
    :renew(ticket, fresh) => {
      result is none and @has_taken_renewal(old self, Reader { peer, ticket }, fresh, now)
    }
    :clip(ticket, sequence, clip) => {
      @has_answered_clip(old self, Reader { peer, ticket }, sequence, clip, now, result)
    }
    :contents(first, count, size) => {
      identical(self, old self)
        and answers_contents(@pages, first, count, size, result)
        and result == contents_of(@pages, first, count, size)  // It depends on nothing else.
    }
  }

  // A sender that's forged as [::]:0 has no address.
  caller = try peer.endpoint()
  match request {
    :open(number) => return @open(caller, number, now)
    :view(ticket, sequence, view) => {
      @look_at(Reader { peer, ticket }, caller, sequence, view, now) catch refusal {
        return :refused(refusal, ticket)
      }
    }
    :acknowledge(ticket, tiles) => {
      edit session = @sessions.get(Reader { peer, ticket }) else return none
      session.acknowledge(tiles, now)
    }
    :close(ticket) => @sessions.swap_remove(Reader { peer, ticket })
    :renew(ticket, fresh) => {
      if fresh.page != ticket.page or not @issuer.accepts(fresh, caller, now) { return none }
      edit session = @sessions.get(Reader { peer, ticket }) else return none
      if fresh.issued > session.newest_ticket.issued { session.newest_ticket = fresh }
    }
    :clip(ticket, sequence, clip) => return @clip(Reader { peer, ticket }, sequence, clip, now)
    :contents(first, count, size) => return contents_of(@pages, first, count, size)
  }

  none
}

fn Server.page(self, number: u16) -> read Page? { @pages.get(Int(number) - 1) }

fn Server.open(self, caller: Endpoint, number: u16, now: MonotonicTime) -> Reply {
  page = @page(number) else return :refused(:no_such_page, none)
  ticket = @issuer.issue(number, caller, now)
  :opened(ticket, u16(@pages.size), page.pyramid.layout, page.checksum)
}

// A sender's address can be forged, so the answer only has what leaves it shorter than the request.
fn contents_of(
  pages: Pages,
  first: u16,
  count: HeadingCount,
  request_size: DatagramSize,
) -> Reply? {
  claim answers_contents(pages, first, count, request_size, result)

  if not (1 <= first <= pages.size) { return :refused(:no_such_page, none) }
  var headings = List<Heading>(), size = wire.empty_listing_size
  if size >= request_size { return none }
  for page in pages[first - 1..].first_items(count) {
    size += wire.size_in_listing(page.heading)
    if size >= request_size { break }
    headings.push(page.heading)
  }

  :listed(u16(pages.size), first, headings)
}

// The first view with a ticket starts its session. That isn't throttled, so it has to be cheap.
fn Server.look_at(
  edit self,
  reader: Reader,
  caller: Endpoint,
  sequence: u32,
  given: View?,
  now: MonotonicTime,
) fails Refusal {
  proved require reader.peer.endpoint() == caller
  claim @pages == old @pages and @issuer == old @issuer
  claim if (old self).objection(reader, given, now) is some(objection) {
    fails refusal and refusal == objection and identical(self, old self)
  } else {
    succeeds and @has_taken_view(old self, reader, sequence, given, now)
  }

  claim every other: Reader {
    other == reader or identical(@sessions.get(other), (old @sessions).get(other))
  }

  view = given else fail :bad_view
  if edit @sessions.get(reader) is some(session) {
    if not view.is_on(session.pyramid.layout) { fail :bad_view }
    if @issuer.has_lapsed(session.newest_ticket, now) { fail :renew }
    return session.reading.look_at(sequence, view, now)
  }

  if not @issuer.accepts(reader.ticket, caller, now) { fail :bad_ticket }
  pyramid = (@page(reader.ticket.page) else fail :no_such_page).pyramid
  if not view.is_on(pyramid.layout) { fail :bad_view }

  source = source_of(caller.address)
  if not @has_room_for(source) { fail :busy }
  @sessions[reader] = Session {
    source,
    reading: Reading(pyramid.layout, sequence, view, now),
    pyramid,
    newest_ticket: reader.ticket,
    standing: Standing(now),
  }
}

fn Server.has_room_for(self, source: Source) -> Bool {
  @sessions.size < max_sessions
    and @sessions.count((_, session) => session.source == source) < max_sessions_per_source
}

fn Server.clip(
  edit self,
  reader: Reader,
  sequence: u32,
  given: Clip?,
  now: MonotonicTime,
) -> Reply? {
  claim @pages == old @pages and @issuer == old @issuer
  claim @has_answered_clip(old self, reader, sequence, given, now, result)
  claim every other: Reader {
    other == reader or identical(@sessions.get(other), (old @sessions).get(other))
  }

  ticket = reader.ticket
  edit session = @sessions.get(reader) else return :refused(:bad_ticket, ticket)
  clip = given else return :refused(:bad_clip, ticket)
  if not clip.is_good_for(session.pyramid.layout) { return :refused(:bad_clip, ticket) }
  if @issuer.has_lapsed(session.newest_ticket, now) { return :refused(:renew, ticket) }
  if not session.reading.heeds(sequence, clip) { return none }
  lane = try @throttle.lane_for_clip(session.source, session.standing, size_of_clip(clip), now)

  session.standing.record_clip(now)
  started = Clock.monotonic()
  session.reading.set_clip(sequence, clip, now)
  checksums = clip.rectangles.map(area => session.pyramid.levels[0].checksum_of(area))
  @throttle.charge(session.source, lane, started, Clock.monotonic())
  :clipped(ticket, sequence, checksums)
}

pub fn Server.forget_silent_readers(edit self, now: MonotonicTime) {
  claim @pages == old @pages and @issuer == old @issuer
  claim every reader: Reader {
    if (old @sessions).get(reader) is some(session) and now - session.reading.heard_at < 1m {
      identical(@sessions.get(reader), some(session))
    } else {
      not @sessions.has(reader)
    }
  }

  @sessions.retain((_, session) => now - session.reading.heard_at < forget_after)
}

// Returns the readers in the order of their turns. A source's time can run out partway through its
// readers, and then the rest go first next time.
pub fn Server.start_round(edit self, now: MonotonicTime) -> List<Reader> {
  claim identical(self, Server { ..old self, throttle: @throttle })
  claim every reader: Reader { result.has(reader) == @sessions.has(reader) }
  claim every i, reader in result { not result[i + 1..].has(reader) }

  @throttle.forget_paid_debts(now)
  var places = @sessions.map((reader, session) => {
    (reader, @throttle.waiting_since(session.source, session.standing, now))
  })

  places.sort_by_int(((_, since)) => (since - @issuer.started).micros())
  places.map(((reader, _)) => reader)
}

// Returns the datagrams to send to the reader at once. Losses and silence are judged by when the
// round `began`, since nothing that has arrived after that has been read yet.
pub fn Server.tiles_due(
  edit self,
  reader: Reader,
  began: MonotonicTime,
  now: MonotonicTime,
) -> Batch? {
  claim @pages == old @pages and @issuer == old @issuer
  claim @sessions.has(reader) == (old @sessions).has(reader)
  claim every other: Reader {
    other == reader or identical(@sessions.get(other), (old @sessions).get(other))
  }

  // Tiles only go to an address from which a ticket under 60 seconds old has been shown.
  claim if result is not none { @has_shown_its_address(reader, now) }

  // A reader who gets no batch had nothing due, or has lapsed, or its source is over its share.
  claim if (old @sessions).get(reader) is some(before) {
    @sessions.get(reader) is some(session)
      and if result is some(batch) {
        session.was_served(before, reader.ticket, batch, began)
      } else {
        session.was_passed_over(before, @issuer, began, now)
      }
  }

  // The only tiles that count as sent are those in the batch.
  claim if result is none and (old @sessions).get(reader) is some(before) {
    @sessions.get(reader) is some(session)
      and session.reading.schedule.sent == before.reading.schedule.sent
  }

  edit session = @sessions.get(reader) else return none
  if @issuer.has_lapsed(session.newest_ticket, now) { return none }

  // A reader whose new view has to wait gets nothing for now, and so no tiles for the one it left.
  lane =
    try @throttle.lane_for_turn(session.source, size_of_turn(session.reading.new_view()), began)
  session.take_turn(reader.ticket, edit @throttle, lane, began)
}

// Returns none if no tiles are due.
fn Session.take_turn(
  edit self,
  ticket: Ticket,
  edit throttle: Throttle,
  lane: Lane,
  now: MonotonicTime,
) -> Batch? {
  claim @source == old @source and @pyramid == old @pyramid and @newest_ticket == old @newest_ticket
  claim @standing.earned_clip is not none and if lane is :main { @standing.earned_clip == :large }
  claim if result is some(batch) {
    @was_served(old self, ticket, batch, now)
  } else {
    @reading.is_turn_after(old @reading, [], now)
      and @reading.schedule.sent == old @reading.schedule.sent
  }

  @standing.record_turn(lane, now)
  started = Clock.monotonic()
  tiles = @reading.tiles_due(now)
  throttle.charge(@source, lane, started, Clock.monotonic())
  if tiles.is_empty() { none } else { batch_of(ticket, @pyramid, tiles) }
}

fn batch_of(ticket: Ticket, pyramid: Pyramid, tiles: [Tile]) -> Batch {
  require every tile in tiles { pyramid.layout.has(tile) }
  claim carries(result, ticket, pyramid, tiles)

  var batch = Batch()
  for tile in tiles { batch.add(:tile(ticket, tile, pyramid.cut(tile))) }

  batch
}
