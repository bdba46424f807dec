#!/usr/bin/env python3
"""Looks at one line of a page, waits for the rest, and saves the page as a PNG file.

Usage: reader.py HOST:PORT PAGE FILE
"""
import select
import socket
import struct
import sys
import time
import zlib

OPEN, VIEW, ACKNOWLEDGE, CLOSE, RENEW = 0x01, 0x02, 0x03, 0x04, 0x05
OPENED, TILE, REFUSED = 0x81, 0x82, 0x83
REASONS = {1: "no such page", 2: "bad ticket", 3: "bad view", 4: "busy"}
LAPSED = 5
SIDE = 32
PATIENCE = 10  # seconds

# A reading lasts for 60 seconds, and a renewal gets no reply, so this allows for a few being lost.
RENEW_AFTER = 10


class Refused(Exception):
    pass


class Reader:
    """One visit to one page, on a connected UDP socket."""

    def __init__(self, connection, page):
        self.connection = connection
        self.page = page
        self.unacknowledged = []
        connection.setblocking(False)
        for _ in range(4 * PATIENCE):
            self.open()
            kind, fields = self.receive()
            if kind == REFUSED and len(fields) == 1:
                raise Refused(REASONS[fields[0]])
            if kind == OPENED and fields[:2] == struct.pack(">H", page):
                break
        else:
            raise TimeoutError("the server doesn't answer")

        self.ticket, self.page_count, self.width, self.height, self.checksum = struct.unpack(
            ">18sHHHI", fields)
        self.renew_at = time.monotonic() + RENEW_AFTER
        self.sequence = 0
        self.finest = {}  # pixels, by column and row
        self.columns, self.rows = -(-self.width // SIDE), -(-self.height // SIDE)

    def send(self, kind, fields):
        body = bytes([kind]) + fields
        self.connection.send(body + struct.pack(">I", zlib.crc32(body)))

    def receive(self, patience=0.25):
        """Returns a kind and its fields. The kind is None if nothing undamaged arrives."""
        try:
            datagram = self.connection.recv(1200)
        except BlockingIOError:
            self.acknowledge()  # The server sets its pace by these, so they mustn't wait.
            if patience and select.select([self.connection], [], [], patience)[0]:
                return self.receive(patience=0)
            return None, b""
        body = datagram[:-4]
        if not body or datagram[-4:] != struct.pack(">I", zlib.crc32(body)):
            return None, b""
        return body[0], body[1:]

    def open(self):
        self.send(OPEN, struct.pack(">H41x", self.page))

    def look_at(self, level, x, y, width, height):
        self.sequence += 1
        self.view = struct.pack(">IBHHHH", self.sequence, level, x, y, width, height)
        self.repeat_view()

    def repeat_view(self):
        self.send(VIEW, self.ticket + self.view)
        self.view_sent_at = time.monotonic()

    def next_tile(self):
        """Waits for a tile, and returns its level, column and row."""
        deadline = time.monotonic() + PATIENCE
        while (now := time.monotonic()) < deadline:
            if now - self.view_sent_at >= 1:
                self.repeat_view()
            if now >= self.renew_at:
                self.open()
                self.renew_at = now + 1  # It asks again if there's no answer.
            kind, fields = self.receive()
            if kind == OPENED and fields[:2] == self.ticket[:2]:
                self.send(RENEW, self.ticket + fields[:18])
                self.renew_at = now + RENEW_AFTER
            if kind == REFUSED and fields[1:] == self.ticket:
                if fields[0] != LAPSED:
                    raise Refused(REASONS[fields[0]])
                self.renew_at = now
            if kind == TILE and fields.startswith(self.ticket):
                level, column, row = struct.unpack_from(">BHH", fields, 18)
                if level == 0:
                    self.finest[column, row] = fields[27:]
                self.unacknowledged.append(fields[18:23])
                if len(self.unacknowledged) == 8:
                    self.acknowledge()
                return level, column, row
        raise TimeoutError("the server doesn't answer")

    def acknowledge(self):
        if self.unacknowledged:
            self.send(ACKNOWLEDGE, self.ticket + b"".join(self.unacknowledged))
            self.unacknowledged.clear()

    def close(self):
        self.send(CLOSE, self.ticket)

    def finish(self):
        """Waits for the whole page, checks it, and returns its rows of pixels."""
        while len(self.finest) < self.columns * self.rows:
            self.next_tile()
        self.close()

        lines, checksum = [], 0
        for row in range(self.rows):
            tiles = [self.finest.pop((column, row)) for column in range(self.columns)]
            height = min(SIDE, self.height - row * SIDE)
            widths = [len(tile) // height for tile in tiles]
            for y in range(height):
                lines.append(b"".join([tile[y * w:(y + 1) * w] for tile, w in zip(tiles, widths)]))
                checksum = zlib.crc32(lines[-1], checksum)
        if checksum != self.checksum:
            raise ValueError("the page doesn't match its checksum")
        return lines


def connect(host, port):
    family, kind, _, _, address = socket.getaddrinfo(host, port, type=socket.SOCK_DGRAM)[0]
    connection = socket.socket(family, kind)
    connection.connect(address)
    return connection


def png(lines):
    def chunk(name, body):
        return struct.pack(">I", len(body)) + name + body + struct.pack(">I", zlib.crc32(name + body))

    header = struct.pack(">IIBBBBB", len(lines[0]), len(lines), 8, 0, 0, 0, 0)
    pixels = zlib.compress(b"".join(b"\0" + line for line in lines), 1)
    return b"\x89PNG\r\n\x1a\n" + chunk(b"IHDR", header) + chunk(b"IDAT", pixels) + chunk(b"IEND", b"")


def main(address, page, path):
    host, _, port = address.rpartition(":")
    reader = Reader(connect(host.strip("[]"), int(port)), int(page))
    print(f"page {page} of {reader.page_count} is {reader.width} by {reader.height}")
    reader.look_at(0, reader.width // 3, reader.height // 2, 1920, 200)
    print("first tiles (level, column, row):", reader.next_tile(), end="")
    for _ in range(4):
        if not reader.finest:
            print("", reader.next_tile(), end="")
    print()
    picture = png(reader.finish())
    with open(path, "wb") as file:
        file.write(picture)
    print(f"saved {path}, which matches the scan's checksum")


if __name__ == "__main__":
    if len(sys.argv) != 4:
        sys.exit(__doc__.strip())
    try:
        main(*sys.argv[1:])
    except (Refused, OSError, ValueError, struct.error) as error:
        sys.exit(f"reader.py: {error}")
