// What the server has to do with each request, in the terms that its claims use.
part of server

spec fn Server.answers_open(
  self,
  peer: Peer,
  number: u16,
  now: MonotonicTime,
  reply: Reply,
) -> Bool {
  page = @pages.get(number - 1) else return reply == :refused(:no_such_page, none)
  reply is :opened(ticket, page_count, layout, checksum)
    and ticket.page == number
    and ticket.issued == (now - @issuer.started).micros().abs()
    and @honors(Reader { peer, ticket }, now)
    and page_count == @pages.size
    and layout == page.pyramid.layout
    and checksum == page.checksum
}

// It lists the pages from the first on, until it has `count` of them, or the register ends, or one
// more would leave it no shorter than the request.
spec fn answers_contents(
  pages: [Page],
  first: u16,
  count: u8,
  request_size: Int,
  reply: Reply?,
) -> Bool {
  if first < 1 or first > pages.size { return reply == :refused(:no_such_page, none) }
  some(:listed(page_count, its_first, headings)) =
    reply else return reply is none and request_size <= 9
  size = 9 + headings.sum(heading => 1 + heading.size)
  page_count == pages.size
    and its_first == first
    and headings.size <= count
    and size < request_size
    and (every i, heading in headings {
      pages.get(first - 1 + i) is some(page) and heading == page.heading
    })
    and if headings.size < count and pages.get(first - 1 + headings.size) is some(next) {
      size + 1 + next.heading.size >= request_size
    }
}

// Whether the ticket was sealed for the reader's address and port, less than 30 seconds ago.
spec fn Server.honors(self, reader: Reader, now: MonotonicTime) -> Bool {
  reader.peer.endpoint() is some(caller)
    and @issuer.has_sealed(reader.ticket, caller)
    and @issuer.age_in_micros(reader.ticket, now) < 30_000_000
}

// Whether the reading has shown a ticket that was sealed for its address and port, less than 60
// seconds ago.
spec fn Server.has_shown_its_address(self, reader: Reader, now: MonotonicTime) -> Bool {
  reader.peer.endpoint() is some(caller)
    and @sessions.get(reader) is some(session)
    and @issuer.has_sealed(session.newest_ticket, caller)
    and @issuer.age_in_micros(session.newest_ticket, now) < 60_000_000
}

// Why the view has to be refused, if it does.
spec fn Server.objection(self, reader: Reader, given: View?, now: MonotonicTime) -> Refusal? {
  view = given else return :bad_view
  if not @sessions.has(reader) and not @honors(reader, now) { return :bad_ticket }
  page = @pages.get(reader.ticket.page - 1) else return :no_such_page
  layout = page.pyramid.layout
  if view.level > layout.top or view.x >= layout.width or view.y >= layout.height {
    return :bad_view
  }

  if @sessions.has(reader) {
    return if @has_shown_its_address(reader, now) { none } else { :renew }
  }

  caller = reader.peer.endpoint() else return :bad_ticket
  if @sessions.size == 256 or @sessions_from(source_of(caller.address)) == 32 {
    :busy
  } else {
    none
  }
}

spec fn Server.sessions_from(self, source: Source) -> Int {
  @sessions.values().count(session => session.source == source)
}

// A first view starts a reading from nothing.
spec fn Server.has_taken_view(
  self,
  before: Server,
  reader: Reader,
  sequence: u32,
  given: View?,
  now: MonotonicTime,
) -> Bool {
  view = given else return false
  session = @sessions.get(reader) else return false
  if before.sessions.get(reader) is some(earlier) {
    return session.newest_ticket == earlier.newest_ticket
      and session.reading.has_heard_view(earlier.reading, sequence, view, now)
  }

  session.newest_ticket == reader.ticket
    and session.reading.view == view
    and session.reading.sequence == sequence
    and session.reading.heard_at == now
    and session.reading.schedule.sent.is_empty()
    and session.reading.clip_sequence is none
    and session.reading.schedule.clip.wants_rest
    and session.reading.schedule.clip.rectangles.is_empty()
}

spec fn Server.has_taken_acknowledgment(
  self,
  before: Server,
  reader: Reader,
  tiles: [Tile],
  now: MonotonicTime,
) -> Bool {
  earlier = before.sessions.get(reader) else return not @sessions.has(reader)
  @sessions.get(reader) is some(session)
    and session.newest_ticket == earlier.newest_ticket
    and session.reading.has_settled(earlier.reading, tiles)
    and (tiles.is_empty() or session.reading.heard_at == now)
}

// A renewal changes nothing but the newest ticket, and that only for a good one that's newer.
spec fn Server.has_taken_renewal(
  self,
  before: Server,
  reader: Reader,
  fresh: Ticket,
  now: MonotonicTime,
) -> Bool {
  earlier = before.sessions.get(reader) else return not @sessions.has(reader)
  counts = fresh.page == reader.ticket.page
    and @honors(Reader { peer: reader.peer, ticket: fresh }, now)
    and fresh.issued > earlier.newest_ticket.issued
  newest_ticket = if counts { fresh } else { earlier.newest_ticket }
  @sessions.get(reader) is some(session)
    and identical(session, Session { ..earlier, newest_ticket })
}

// Why the clip has to be refused, if it does.
spec fn Server.objection_to_clip(
  self,
  reader: Reader,
  given: Clip?,
  now: MonotonicTime,
) -> Refusal? {
  session = @sessions.get(reader) else return :bad_ticket
  clip = given else return :bad_clip
  areas = clip.rectangles
  layout = session.pyramid.layout
  is_bad = areas.size > 8
    or areas.sum(area => area.width * area.height) > 16_777_216
    or any area in areas {
      area.width == 0
        or area.height == 0
        or area.left + area.width > layout.width
        or area.top + area.height > layout.height
    }

  if is_bad { return :bad_clip }
  if @has_shown_its_address(reader, now) { none } else { :renew }
}

spec fn Server.has_time_for_a_clip(self, reader: Reader, clip: Clip, now: MonotonicTime) -> Bool {
  session = @sessions.get(reader) else return false
  (standing, size) = (session.standing, size_of_clip(clip))
  is_earned = now - standing.clipped_at >= 500ms
    and (standing.earned_clip == :large or (standing.earned_clip == :small and size is :small))
  is_earned or @throttle.is_open_to_clips(session.source, size, now)
}

// A clip that isn't answered with checksums changes nothing.
spec fn Server.has_answered_clip(
  self,
  before: Server,
  reader: Reader,
  sequence: u32,
  given: Clip?,
  now: MonotonicTime,
  reply: Reply?,
) -> Bool {
  if before.objection_to_clip(reader, given, now) is some(refusal) {
    return reply == :refused(refusal, reader.ticket) and identical(self, before)
  }

  clip = given else return false
  earlier = before.sessions.get(reader) else return false
  is_out_of_date = earlier.reading.clip_sequence is some(in_force)
    and (sequence < in_force or (sequence == in_force and clip != earlier.reading.schedule.clip))
  if is_out_of_date or not before.has_time_for_a_clip(reader, clip, now) {
    return reply is none and identical(self, before)
  }

  @sessions.get(reader) is some(session)
    and session.newest_ticket == earlier.newest_ticket
    and session.reading.has_heard_clip(earlier.reading, sequence, clip, now)
    and reply is some(:clipped(ticket, its_sequence, checksums))
    and ticket == reader.ticket
    and its_sequence == sequence
    and checksums.size == clip.rectangles.size
    and every i, area in clip.rectangles {
      earlier.pyramid.levels[0].has_checksum(area, checksums[i])
    }
}

// Whether the session has had a turn, and the batch has just that turn's tiles.
spec fn Session.was_served(
  self,
  before: Session,
  ticket: Ticket,
  batch: Batch,
  now: MonotonicTime,
) -> Bool {
  opaque

  (earlier, sent) = (before.reading.schedule.sent, @reading.schedule.sent)
  if earlier.size > sent.size { return false }
  tiles = sent[earlier.size..]
  @newest_ticket == before.newest_ticket
    and @reading.is_turn_after(before.reading, tiles, now)
    and carries(batch, ticket, @pyramid, tiles)
}

// Whether the session has had a turn with no tiles, or was left alone as it had lapsed or its
// source was held back.
spec fn Session.was_passed_over(
  self,
  before: Session,
  issuer: Issuer,
  began: MonotonicTime,
  now: MonotonicTime,
) -> Bool {
  has_lapsed = issuer.age_in_micros(before.newest_ticket, now) >= 60_000_000
  (not has_lapsed
      and @newest_ticket == before.newest_ticket
      and @reading.is_turn_after(before.reading, [], began))
    or (identical(self, before)
      and (has_lapsed
        or any Throttle.lane_for_turn(_, source, _, _) returned none { source == @source }))
}

// Whether the batch has a datagram for each of the tiles, in order, with the ticket and its pixels.
spec fn carries(batch: Batch, ticket: Ticket, pyramid: Pyramid, tiles: [Tile]) -> Bool {
  batch.replies.size == tiles.size and every i, reply in batch.replies {
    reply is :tile(its_ticket, tile, picture)
      and its_ticket == ticket
      and tile == tiles[i]
      and pyramid.has_at(tile, picture)
  }
}

// A reply only depends on the secret through a new ticket's seal, and through whether the ticket in
// the request is good and its reading has lapsed. Nor does it depend on other readers, except for
// how many there are, and whether they have left its source time for a clip.
pub fn keeps_secrets(
  edit one: Server,
  edit other: Server,
  peer: Peer,
  request: Request,
  now: MonotonicTime,
) -> Bool fails nothing {
  claim result
  proved require one.pages == other.pages and one.issuer.started == other.issuer.started
  proved require one.sessions.size == other.sessions.size
  proved require every source: Source { one.sessions_from(source) == other.sessions_from(source) }
  proved require if request.ticket() is some(ticket) {
    one.sessions.has(Reader { peer, ticket }) == other.sessions.has(Reader { peer, ticket })
      and one.honors(Reader { peer, ticket }, now) == other.honors(Reader { peer, ticket }, now)
      and one.has_shown_its_address(Reader { peer, ticket }, now)
        == other.has_shown_its_address(Reader { peer, ticket }, now)
  }

  proved require if request is :clip(ticket, _, some(clip))
      and one.sessions.get(Reader { peer, ticket }) is some(session)
      and other.sessions.get(Reader { peer, ticket }) is some(twin) {
    session.reading.has_same_clip(twin.reading)
      and one.has_time_for_a_clip(Reader { peer, ticket }, clip, now)
        == other.has_time_for_a_clip(Reader { peer, ticket }, clip, now)
  }

  without_new_seal(one.handle(peer, request, now))
    == without_new_seal(other.handle(peer, request, now))
}

fn without_new_seal(reply: Reply?) -> Reply? {
  some(:opened(ticket, page_count, layout, checksum)) = reply else return reply
  :opened(Ticket { ..ticket, seal: 0 }, page_count, layout, checksum)
}
