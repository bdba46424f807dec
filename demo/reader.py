#!/usr/bin/env python3
"""Saves a page as a PNG file, or just those rectangles of it, one under another. Or prints
each page's heading.

Usage: reader.py HOST:PORT PAGE FILE [LEFT,TOP,WIDTH,HEIGHT ...]
       reader.py HOST:PORT contents
"""
import dataclasses
import select
import socket
import struct
import sys
import time
import zlib

OPEN, VIEW, ACKNOWLEDGE, CLOSE, RENEW, CLIP, CONTENTS = 0x01, 0x02, 0x03, 0x04, 0x05, 0x06, 0x07
OPENED, TILE, REFUSED, CLIPPED, LISTED = 0x81, 0x82, 0x83, 0x84, 0x85
REASONS = {1: "no such page", 2: "bad ticket", 3: "bad view", 4: "busy", 6: "bad clip"}
BAD_TICKET, LAPSED = 2, 5
NO_REPLY = None, b""
SIDE = 32
MAX_DATAGRAM = 1200
MAX_RECTANGLES = 8
TILES_PER_ACKNOWLEDGMENT = 8  # at most, and only if they arrived together

# All times are in seconds. This is how long it waits for a page to open, or for part of the
# contents, and how soon it asks for each again.
PATIENCE = 10
REPEAT_OPEN_AFTER = 0.25
REPEAT_CONTENTS_AFTER = 0.5

# The link may be down for half a minute, and the server may take 10 seconds over each retry.
PATIENCE_ONCE_OPEN = 60

# Once the page is open, it repeats what may have been lost, and wakes up to see if that's due.
REPEAT_AFTER = 1
WAKE_AFTER = 0.25

# A reading lasts for 60 seconds, and a renewal gets no reply, so this allows for a few being lost.
RENEW_AFTER = 10


class Refused(Exception):
    pass


def encode(kind, fields):
    body = bytes([kind]) + fields
    return body + struct.pack(">I", zlib.crc32(body))


def decode(datagram):
    """Returns a kind and its fields, or NO_REPLY if the datagram is damaged."""
    body = datagram[:-4]
    if not body or datagram[-4:] != struct.pack(">I", zlib.crc32(body)):
        return NO_REPLY
    return body[0], body[1:]


def place_of(tile_fields):
    """Returns a tile's level, column and row."""
    return struct.unpack_from(">BHH", tile_fields, 18)


def next_reply(connection, patience):
    """Returns a kind and its fields, or NO_REPLY if nothing arrives in time or it's damaged."""
    if not select.select([connection], [], [], patience)[0]:
        return NO_REPLY
    try:
        return decode(connection.recv(MAX_DATAGRAM))
    except BlockingIOError:  # The system found it damaged, and dropped it.
        return NO_REPLY


def tries(interval):
    """One item for each time that a request may be sent, before its patience runs out."""
    return range(round(PATIENCE / interval))


def open_fields(page):
    return struct.pack(">H41x", page)


def open_page(connection, page):
    """Returns the answer's fields. A network error is raised, as there may be no server at all."""
    for _ in tries(REPEAT_OPEN_AFTER):
        connection.send(encode(OPEN, open_fields(page)))
        kind, fields = next_reply(connection, REPEAT_OPEN_AFTER)
        if kind == REFUSED and len(fields) == 1:
            raise Refused(REASONS[fields[0]])
        if kind == OPENED and fields[:2] == struct.pack(">H", page):
            return fields
    raise TimeoutError("the server doesn't answer")


@dataclasses.dataclass
class Clip:
    """A request for just these rectangles, and not for the rest of the page."""
    sequence: int
    rectangles: list
    checksums: list | None = None  # until it's answered

    def is_sendable(self):
        """The server judges the rest."""
        return len(self.rectangles) <= MAX_RECTANGLES and all(
            0 <= number <= 0xffff for rectangle in self.rectangles for number in rectangle)

    def fields(self):
        rectangles = b"".join(struct.pack(">4H", *rectangle) for rectangle in self.rectangles)
        return struct.pack(">IB", self.sequence, 0) + rectangles

    def take_answer(self, fields):
        """Ignores the answer to any other clip."""
        sequence, *checksums = [number for number, in struct.iter_unpack(">I", fields[18:])]
        if sequence == self.sequence:
            self.checksums = checksums


class Reader:
    """One reading of one page, on a connected UDP socket. It only runs inside `wait_for`."""

    def __init__(self, connection, page):
        connection.setblocking(False)
        opened = open_page(connection, page)
        self.connection = connection
        self.page = page
        self.ticket, self.description = opened[:18], opened[18:]
        self.page_count, self.width, self.height, self.checksum = struct.unpack(
            ">HHHI", self.description)

        self.has_begun = False  # whether a tile has come with this ticket
        self.needs_a_ticket = False
        self.renew_at = time.monotonic() + RENEW_AFTER

        self.view_sequence = 0
        self.view = None
        self.repeat_at = None
        self.latest_clip = None

        self.unacknowledged = []
        self.finest = {}  # pixels, by column and row

    # What a program asks of it.

    def look_at(self, level, x, y, width, height):
        self.view_sequence += 1
        self.view = struct.pack(">IBHHHH", self.view_sequence, level, x, y, width, height)
        self.send_view()

    def next_tile(self):
        """Waits for a tile, and returns its level, column and row."""
        return place_of(self.wait_for(TILE))

    def begin_for_clipping(self):
        """Only a view starts a reading, and this one shows just the top level's tile."""
        top_level = ((max(self.width, self.height) - 1) // SIDE).bit_length()
        self.look_at(top_level, 0, 0, 1, 1)
        self.next_tile()

    def clip(self, rectangles):
        """Asks for just those rectangles, and returns their checksums. Tiles must have begun."""
        clip = Clip(self.latest_clip.sequence + 1 if self.latest_clip else 1, rectangles)
        if not clip.is_sendable():
            raise Refused("bad clip")
        self.latest_clip = clip
        self.send_unanswered_clip()
        while clip.checksums is None:
            self.wait_for(CLIPPED)
        return clip.checksums

    def finish(self):
        """Waits for the whole page, checks it, and returns its rows of pixels."""
        return self.collect([(0, 0, self.width, self.height)], [self.checksum])

    def collect(self, rectangles, checksums):
        """Waits for the rectangles, checks each, and returns their rows of pixels in turn."""
        for left, top, width, height in rectangles:
            for row in positions(top, height):
                for column in positions(left, width):
                    while (column, row) not in self.finest:
                        self.wait_for(TILE)
        self.close()

        # A whole page can take a gigabyte, so tiles are only kept for another rectangle.
        fetch = self.finest.get if len(rectangles) > 1 else self.finest.pop
        lines = []
        for rectangle, expected in zip(rectangles, checksums, strict=True):
            checksum = 0
            for line in self.lines_of(fetch, *rectangle):
                lines.append(line)
                checksum = zlib.crc32(line, checksum)
            if checksum != expected:
                raise ValueError("the page doesn't match its checksum")
        return lines

    def lines_of(self, fetch, left, top, width, height):
        for row in positions(top, height):
            tiles = [fetch((column, row)) for column in positions(left, width)]
            tile_height = min(SIDE, self.height - row * SIDE)
            widths = [len(tile) // tile_height for tile in tiles]
            for y in range(max(top - row * SIDE, 0), min(top + height - row * SIDE, SIDE)):
                line = b"".join([tile[y * w:(y + 1) * w] for tile, w in zip(tiles, widths)])
                yield line[left % SIDE:left % SIDE + width]

    # Keeping the reading going.

    def wait_for(self, wanted):
        """Runs the reading until a TILE comes, or a CLIPPED, and returns that reply's fields."""
        deadline = time.monotonic() + PATIENCE_ONCE_OPEN
        while (now := time.monotonic()) < deadline:
            self.send_what_is_due(now)
            kind, fields = self.receive()
            if self.take_reply(kind, fields, now):
                if kind == wanted:
                    return fields
                deadline = time.monotonic() + PATIENCE_ONCE_OPEN
        raise TimeoutError("the server doesn't answer")

    def send_what_is_due(self, now):
        if now >= self.repeat_at:
            self.send_view()
            self.send_unanswered_clip()
        if now >= self.renew_at:
            self.open()
            self.renew_at = now + REPEAT_AFTER

    def take_reply(self, kind, fields, now):
        """Returns whether the reading got anywhere: a fresh ticket or a refusal doesn't count."""
        if kind == TILE and fields.startswith(self.ticket):
            self.take_tile(fields)
            return True
        if kind == CLIPPED and fields.startswith(self.ticket):
            if self.latest_clip:
                self.latest_clip.take_answer(fields)
            return True
        if kind == OPENED and fields[:2] == self.ticket[:2]:
            self.take_ticket(fields, now)
        if kind == REFUSED and fields[1:] == self.ticket:
            self.take_refusal(fields[0], now)
        return False

    def take_tile(self, fields):
        self.has_begun = True
        level, column, row = place_of(fields)
        if level == 0:
            self.finest[column, row] = fields[27:]
        self.unacknowledged.append(fields[18:23])
        if len(self.unacknowledged) == TILES_PER_ACKNOWLEDGMENT:
            self.acknowledge()

    def take_ticket(self, opened, now):
        if self.needs_a_ticket:
            self.start_again(opened)
        else:
            self.send(RENEW, self.ticket + opened[:18])
        self.renew_at = now + RENEW_AFTER

    def take_refusal(self, reason, now):
        """Opening the page again mends a bad ticket or a lapse. Any other refusal is final."""
        if reason not in (BAD_TICKET, LAPSED):
            raise Refused(REASONS[reason])
        self.needs_a_ticket = reason == BAD_TICKET
        self.renew_at = now

    def start_again(self, opened):
        """An outage can outlast a ticket that no view has used yet, or change this end's port."""
        if opened[18:] != self.description:
            raise Refused(REASONS[BAD_TICKET])  # The server has restarted with another register.
        self.ticket = opened[:18]
        self.has_begun = self.needs_a_ticket = False
        if self.latest_clip:
            self.latest_clip.checksums = None  # The new reading hasn't heard it.

    # Requests.

    def open(self):
        self.send(OPEN, open_fields(self.page))

    def send_view(self):
        self.send(VIEW, self.ticket + self.view)
        self.repeat_at = time.monotonic() + REPEAT_AFTER

    def send_unanswered_clip(self):
        if self.latest_clip and self.latest_clip.checksums is None and self.has_begun:
            self.send(CLIP, self.ticket + self.latest_clip.fields())

    def acknowledge(self):
        if self.unacknowledged:
            # If the clip was lost, this would make room for tiles that aren't wanted.
            self.send_unanswered_clip()
            self.send(ACKNOWLEDGE, self.ticket + b"".join(self.unacknowledged))
            self.unacknowledged.clear()

    def close(self):
        self.send(CLOSE, self.ticket)

    # The network. A link that's down can fail a call, which counts as a lost datagram.

    def send(self, kind, fields):
        try:
            self.connection.send(encode(kind, fields))
        except OSError:
            pass

    def receive(self, patience=WAKE_AFTER):
        """Returns a kind and its fields, or NO_REPLY."""
        try:
            try:
                return decode(self.connection.recv(MAX_DATAGRAM))
            except BlockingIOError:
                self.acknowledge()  # The server sets its pace by these, so they mustn't wait.
                return next_reply(self.connection, patience)
        except OSError:
            return NO_REPLY


def positions(start, size):
    """The columns or rows of the finest tiles that have those pixels."""
    return range(start // SIDE, (start + size - 1) // SIDE + 1)


def contents(connection):
    """Returns every page's heading, in order."""
    headings, page_count = [], 1
    while len(headings) < page_count:
        page_count, listing = ask_for_headings(connection, first=len(headings) + 1)
        while listing:
            end = 1 + listing[0]
            headings.append(listing[1:end].decode("ascii"))
            listing = listing[end:]
    return headings


def ask_for_headings(connection, first):
    """Returns the number of pages, and the bytes that list the headings from `first` on."""
    # An answer is always shorter than its request, so this is padded to a whole datagram.
    request = encode(CONTENTS, struct.pack(">HB1192x", first, 255))
    for _ in tries(REPEAT_CONTENTS_AFTER):
        connection.send(request)
        again_at = time.monotonic() + REPEAT_CONTENTS_AFTER
        while (left := again_at - time.monotonic()) > 0:
            kind, fields = next_reply(connection, left)
            if kind == REFUSED and len(fields) == 1:
                raise Refused(REASONS[fields[0]])
            if kind == LISTED and fields[2:4] == struct.pack(">H", first):  # It may be a late copy.
                return int.from_bytes(fields[:2], "big"), fields[4:]
    raise TimeoutError("the server doesn't answer")


def connect(host, port):
    family, kind, _, _, address = socket.getaddrinfo(host, port, type=socket.SOCK_DGRAM)[0]
    connection = socket.socket(family, kind)
    connection.connect(address)
    return connection


def png(lines):
    """Lines are flush left, and padded with white."""
    def chunk(name, body):
        return struct.pack(">I", len(body)) + name + body + struct.pack(">I", zlib.crc32(name + body))

    width = max(map(len, lines))
    header = struct.pack(">IIBBBBB", width, len(lines), 8, 0, 0, 0, 0)
    deflate = zlib.compressobj(1)
    pixels = b"".join(deflate.compress(b"\0" + line.ljust(width, b"\xff")) for line in lines)
    pixels += deflate.flush()
    return b"\x89PNG\r\n\x1a\n" + chunk(b"IHDR", header) + chunk(b"IDAT", pixels) + chunk(b"IEND", b"")


def read_the_page(reader):
    reader.look_at(0, reader.width // 3, reader.height // 2, 1920, 200)
    print("first tiles (level, column, row):", reader.next_tile(), end="")
    for _ in range(4):
        if not reader.finest:
            print("", reader.next_tile(), end="")
    print()
    return reader.finish()


def read_rectangles(reader, rectangles):
    reader.begin_for_clipping()
    try:
        checksums = reader.clip(rectangles)
    except Refused:
        reader.close()
        raise
    return reader.collect(rectangles, checksums)


def parse_address(text):
    host, _, port = text.rpartition(":")
    return host.strip("[]"), int(port)


def parse_rectangle(text):
    try:
        left, top, width, height = map(int, text.split(","))
    except ValueError:
        raise ValueError(f"{text} isn't LEFT,TOP,WIDTH,HEIGHT") from None
    return left, top, width, height


def print_contents(address):
    for page, heading in enumerate(contents(connect(*parse_address(address))), start=1):
        print(page, heading)


def save(address, page, path, *rectangles):
    rectangles = [parse_rectangle(text) for text in rectangles]
    reader = Reader(connect(*parse_address(address)), int(page))
    print(f"page {page} of {reader.page_count} is {reader.width} by {reader.height}")
    picture = png(read_rectangles(reader, rectangles) if rectangles else read_the_page(reader))
    with open(path, "wb") as file:
        file.write(picture)
    whose = "each rectangle's" if rectangles else "the scan's"
    print(f"saved {path}, which matches {whose} checksum")


if __name__ == "__main__":
    try:
        if sys.argv[2:] == ["contents"]:
            print_contents(sys.argv[1])
        elif len(sys.argv) >= 4:
            save(*sys.argv[1:])
        else:
            sys.exit(__doc__.strip())
    except (Refused, OSError, ValueError, struct.error) as error:
        sys.exit(f"reader.py: {error}")
