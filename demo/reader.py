#!/usr/bin/env python3
"""Saves a page as a PNG file, or just those rectangles of it, one under another. Or prints
each page's heading.

Usage: reader.py HOST:PORT PAGE FILE [LEFT,TOP,WIDTH,HEIGHT ...]
       reader.py HOST:PORT contents
"""
import select
import socket
import struct
import sys
import time
import zlib

OPEN, VIEW, ACKNOWLEDGE, CLOSE, RENEW, CLIP, CONTENTS = 0x01, 0x02, 0x03, 0x04, 0x05, 0x06, 0x07
OPENED, TILE, REFUSED, CLIPPED, LISTED = 0x81, 0x82, 0x83, 0x84, 0x85
REASONS = {1: "no such page", 2: "bad ticket", 3: "bad view", 4: "busy", 6: "bad clip"}
BAD_TICKET, LAPSED = 2, 5
SIDE = 32
MAX_RECTANGLES = 8
PATIENCE = 10  # seconds, for a page to open or for the contents

# The link may be down for half a minute, and the server may take 10 seconds over each retry.
PATIENCE_ONCE_OPEN = 60

# A reading lasts for 60 seconds, and a renewal gets no reply, so this allows for a few being lost.
RENEW_AFTER = 10


class Refused(Exception):
    pass


def encode(kind, fields):
    body = bytes([kind]) + fields
    return body + struct.pack(">I", zlib.crc32(body))


def decode(datagram):
    """Returns a kind and its fields. The kind is None if the datagram is damaged."""
    body = datagram[:-4]
    if not body or datagram[-4:] != struct.pack(">I", zlib.crc32(body)):
        return None, b""
    return body[0], body[1:]


class Reader:
    """One visit to one page, on a connected UDP socket."""

    def __init__(self, connection, page):
        self.connection = connection
        self.page = page
        self.ticket = None
        self.unacknowledged = []
        connection.setblocking(False)
        for _ in range(4 * PATIENCE):
            self.open()
            kind, fields = self.receive()
            if kind == REFUSED and len(fields) == 1:
                raise Refused(REASONS[fields[0]])
            if kind == OPENED and fields[:2] == struct.pack(">H", page):
                break
        else:
            raise TimeoutError("the server doesn't answer")

        self.ticket, self.page_count, self.width, self.height, self.checksum = struct.unpack(
            ">18sHHHI", fields)
        self.description = fields[18:]
        self.has_begun = False  # whether a tile has come with this ticket
        self.needs_a_ticket = False
        self.renew_at = time.monotonic() + RENEW_AFTER
        self.sequence = 0
        self.clips = 0  # how many it has made, which is the latest one's sequence
        self.latest_clip = self.unanswered_clip = None
        self.finest = {}  # pixels, by column and row

    def send(self, kind, fields):
        try:
            self.connection.send(encode(kind, fields))
        except OSError as error:
            self.take_for_lost(error)

    def take_for_lost(self, error):
        """A link that's down can fail a call, and not just lose its datagram."""
        if self.ticket is None:
            raise error

    def receive(self, patience=0.25):
        """Returns a kind and its fields. The kind is None if nothing undamaged arrives."""
        try:
            datagram = self.connection.recv(1200)
        except BlockingIOError:
            self.acknowledge()  # The server sets its pace by these, so they mustn't wait.
            if patience and select.select([self.connection], [], [], patience)[0]:
                return self.receive(patience=0)
            return None, b""
        except OSError as error:
            self.take_for_lost(error)
            return None, b""
        return decode(datagram)

    def open(self):
        self.send(OPEN, struct.pack(">H41x", self.page))

    def look_at(self, level, x, y, width, height):
        self.sequence += 1
        self.view = struct.pack(">IBHHHH", self.sequence, level, x, y, width, height)
        self.repeat_view()

    def repeat_view(self):
        self.send(VIEW, self.ticket + self.view)
        self.view_sent_at = time.monotonic()

    def clip(self, rectangles):
        """Asks for just those rectangles, and returns their checksums. Tiles must have begun."""
        numbers = [number for rectangle in rectangles for number in rectangle]
        if len(rectangles) > MAX_RECTANGLES or not all(0 <= number <= 0xffff for number in numbers):
            raise Refused("bad clip")
        self.clips += 1
        self.latest_clip = struct.pack(f">IB{len(numbers)}H", self.clips, 0, *numbers)
        self.unanswered_clip = self.latest_clip
        self.repeat_clip()
        while self.unanswered_clip:
            self.next_event()
        return self.clip_checksums

    def repeat_clip(self):
        if self.unanswered_clip and self.has_begun:
            self.send(CLIP, self.ticket + self.unanswered_clip)

    def next_tile(self):
        """Waits for a tile, and returns its level, column and row."""
        while (tile := self.next_event()) is None:
            pass
        return tile

    def next_event(self):
        """Waits for a tile, or else for the answer to a clip, for which it returns None."""
        deadline = time.monotonic() + PATIENCE_ONCE_OPEN
        while (now := time.monotonic()) < deadline:
            if now - self.view_sent_at >= 1:
                self.repeat_view()
                self.repeat_clip()
            if now >= self.renew_at:
                self.open()
                self.renew_at = now + 1  # It asks again if there's no answer.
            kind, fields = self.receive()
            if kind == OPENED and fields[:2] == self.ticket[:2]:
                if self.needs_a_ticket:
                    self.start_again(fields)
                else:
                    self.send(RENEW, self.ticket + fields[:18])
                self.renew_at = now + RENEW_AFTER
            if kind == REFUSED and fields[1:] == self.ticket:
                if fields[0] not in (BAD_TICKET, LAPSED):
                    raise Refused(REASONS[fields[0]])
                self.needs_a_ticket = fields[0] == BAD_TICKET
                self.renew_at = now
            if kind == CLIPPED and fields[:22] == struct.pack(">18sI", self.ticket, self.clips):
                self.clip_checksums = [number for number, in struct.iter_unpack(">I", fields[22:])]
                self.unanswered_clip = None
                return None
            if kind == TILE and fields.startswith(self.ticket):
                self.has_begun = True
                level, column, row = struct.unpack_from(">BHH", fields, 18)
                if level == 0:
                    self.finest[column, row] = fields[27:]
                self.unacknowledged.append(fields[18:23])
                if len(self.unacknowledged) == 8:
                    self.acknowledge()
                return level, column, row
        raise TimeoutError("the server doesn't answer")

    def start_again(self, opened):
        """An outage can outlast a ticket that no view has used yet, or change this end's port."""
        if opened[18:] != self.description:
            raise Refused(REASONS[BAD_TICKET])  # The server has restarted with another register.
        self.ticket = opened[:18]
        self.has_begun = self.needs_a_ticket = False
        self.unanswered_clip = self.latest_clip

    def acknowledge(self):
        if self.unacknowledged:
            self.repeat_clip()  # If it was lost, this would make room for tiles that aren't wanted.
            self.send(ACKNOWLEDGE, self.ticket + b"".join(self.unacknowledged))
            self.unacknowledged.clear()

    def close(self):
        self.send(CLOSE, self.ticket)

    def finish(self):
        """Waits for the whole page, checks it, and returns its rows of pixels."""
        return self.collect([(0, 0, self.width, self.height)], [self.checksum])

    def collect(self, rectangles, checksums):
        """Waits for the rectangles, checks each, and returns their rows of pixels in turn."""
        for left, top, width, height in rectangles:
            for row in positions(top, height):
                for column in positions(left, width):
                    while (column, row) not in self.finest:
                        self.next_tile()
        self.close()

        # A whole page can take a gigabyte, so tiles are only kept for another rectangle.
        fetch = self.finest.get if len(rectangles) > 1 else self.finest.pop
        lines = []
        for rectangle, expected in zip(rectangles, checksums, strict=True):
            checksum = 0
            for line in self.lines_of(fetch, *rectangle):
                lines.append(line)
                checksum = zlib.crc32(line, checksum)
            if checksum != expected:
                raise ValueError("the page doesn't match its checksum")
        return lines

    def lines_of(self, fetch, left, top, width, height):
        for row in positions(top, height):
            tiles = [fetch((column, row)) for column in positions(left, width)]
            tile_height = min(SIDE, self.height - row * SIDE)
            widths = [len(tile) // tile_height for tile in tiles]
            for y in range(max(top - row * SIDE, 0), min(top + height - row * SIDE, SIDE)):
                line = b"".join([tile[y * w:(y + 1) * w] for tile, w in zip(tiles, widths)])
                yield line[left % SIDE:left % SIDE + width]


def positions(start, size):
    """The columns or rows of the finest tiles that have those pixels."""
    return range(start // SIDE, (start + size - 1) // SIDE + 1)


def contents(connection):
    """Returns every page's heading, in order."""
    headings, page_count = [], 1
    while len(headings) < page_count:
        page_count, listing = ask_for_headings(connection, first=len(headings) + 1)
        while listing:
            end = 1 + listing[0]
            headings.append(listing[1:end].decode("ascii"))
            listing = listing[end:]
    return headings


def ask_for_headings(connection, first):
    """Returns the number of pages, and the bytes that list the headings from `first` on."""
    # An answer is always shorter than its request, so this is padded to a whole datagram.
    request = encode(CONTENTS, struct.pack(">HB1192x", first, 255))
    for _ in range(2 * PATIENCE):
        connection.send(request)
        again_at = time.monotonic() + 0.5
        while (left := again_at - time.monotonic()) > 0:
            if not select.select([connection], [], [], left)[0]:
                break
            kind, fields = decode(connection.recv(1200))
            if kind == REFUSED and len(fields) == 1:
                raise Refused(REASONS[fields[0]])
            if kind == LISTED and fields[2:4] == struct.pack(">H", first):  # It may be a late copy.
                return int.from_bytes(fields[:2], "big"), fields[4:]
    raise TimeoutError("the server doesn't answer")


def connect(host, port):
    family, kind, _, _, address = socket.getaddrinfo(host, port, type=socket.SOCK_DGRAM)[0]
    connection = socket.socket(family, kind)
    connection.connect(address)
    return connection


def png(lines):
    """Lines are flush left, and padded with white."""
    def chunk(name, body):
        return struct.pack(">I", len(body)) + name + body + struct.pack(">I", zlib.crc32(name + body))

    width = max(map(len, lines))
    header = struct.pack(">IIBBBBB", width, len(lines), 8, 0, 0, 0, 0)
    deflate = zlib.compressobj(1)
    pixels = b"".join(deflate.compress(b"\0" + line.ljust(width, b"\xff")) for line in lines)
    pixels += deflate.flush()
    return b"\x89PNG\r\n\x1a\n" + chunk(b"IHDR", header) + chunk(b"IDAT", pixels) + chunk(b"IEND", b"")


def read_the_page(reader):
    reader.look_at(0, reader.width // 3, reader.height // 2, 1920, 200)
    print("first tiles (level, column, row):", reader.next_tile(), end="")
    for _ in range(4):
        if not reader.finest:
            print("", reader.next_tile(), end="")
    print()
    return reader.finish()


def read_rectangles(reader, rectangles):
    # Only a view starts a reading, and this one shows just the top level's tile.
    top_level = ((max(reader.width, reader.height) - 1) // SIDE).bit_length()
    reader.look_at(top_level, 0, 0, 1, 1)
    reader.next_tile()
    try:
        checksums = reader.clip(rectangles)
    except Refused:
        reader.close()
        raise
    return reader.collect(rectangles, checksums)


def parse_address(text):
    host, _, port = text.rpartition(":")
    return host.strip("[]"), int(port)


def parse_rectangle(text):
    try:
        left, top, width, height = map(int, text.split(","))
    except ValueError:
        raise ValueError(f"{text} isn't LEFT,TOP,WIDTH,HEIGHT") from None
    return left, top, width, height


def print_contents(address):
    for page, heading in enumerate(contents(connect(*parse_address(address))), start=1):
        print(page, heading)


def save(address, page, path, *rectangles):
    rectangles = [parse_rectangle(text) for text in rectangles]
    reader = Reader(connect(*parse_address(address)), int(page))
    print(f"page {page} of {reader.page_count} is {reader.width} by {reader.height}")
    picture = png(read_rectangles(reader, rectangles) if rectangles else read_the_page(reader))
    with open(path, "wb") as file:
        file.write(picture)
    whose = "each rectangle's" if rectangles else "the scan's"
    print(f"saved {path}, which matches {whose} checksum")


if __name__ == "__main__":
    try:
        if sys.argv[2:] == ["contents"]:
            print_contents(sys.argv[1])
        elif len(sys.argv) >= 4:
            save(*sys.argv[1:])
        else:
            sys.exit(__doc__.strip())
    except (Refused, OSError, ValueError, struct.error) as error:
        sys.exit(f"reader.py: {error}")
