#!/usr/bin/env python3
"""Runs the built server with real sockets, damaged datagrams and callers at many addresses."""
import random
import socket
import struct
import threading
import time

from harness import server, visit
from reader import CLIP, Refused


class BadNetwork(socket.socket):
    """Damages a tenth of the datagrams in each direction."""
    dice = random.Random(1)

    def spoil(self, datagram):
        damaged = bytearray(datagram)
        if self.dice.random() < 0.1:
            damaged[self.dice.randrange(len(damaged))] ^= self.dice.randrange(1, 256)
        return bytes(damaged)

    def send(self, datagram):
        return super().send(self.spoil(datagram))

    def recv(self, size):
        return self.spoil(super().recv(size))


def ragged_page_over_a_bad_network():
    with server(2, 2001, 1403):
        reader = visit(2, network=BadNetwork)
        for x in range(0, 2001, 500):
            reader.look_at(x % 3, x, 700, 600, 60)
            for _ in range(100):
                reader.next_tile()
        assert [len(line) for line in reader.finish()] == [2001] * 1403


def ragged_rectangles_over_a_bad_network():
    with server(2, 2001, 1403):
        reader = visit(2, network=BadNetwork)
        reader.look_at(0, 0, 0, 1, 1)
        reader.next_tile()
        rectangles = [(1990, 1390, 11, 13), (31, 31, 1970, 2), (1999, 0, 2, 1403)]
        lines = reader.collect(rectangles, reader.clip(rectangles))
        assert [len(line) for line in lines] == [11] * 13 + [1970] * 2 + [2] * 1403


def most_readers():
    with server(1, 300, 200):
        readers = [visit(1, f"127.0.0.{1 + i // 32}") for i in range(257)]
        for reader in readers[:256]:
            reader.look_at(0, 0, 0, 100, 100)
            assert reader.next_tile() == (4, 0, 0)

        readers[256].look_at(0, 0, 0, 100, 100)
        try:
            readers[256].next_tile()
            raise AssertionError("a 257th reader was let in")
        except Refused as refusal:
            assert str(refusal) == "busy"

        for reader in readers[:256]:
            reader.finish()


def greedy_neighbor(address, count, tiles):
    """Readers at that address ask for the largest views without a pause, while another reads."""
    def pester(readers, closes, stop):
        while not stop.wait(0.005):
            for reader in readers:
                reader.look_at(0, 4000 + reader.view_sequence % 2, 4000, 8192, 8192)
                if closes:
                    reader.close()

    for closes in [False, True]:
        with server(1, 8192, 8192):
            stop = threading.Event()
            greedy = [visit(1, address) for _ in range(count)]
            threading.Thread(target=pester, args=(greedy, closes, stop), daemon=True).start()
            time.sleep(0.2)
            reader = visit(1)
            reader.look_at(0, 4000, 4000, 1920, 1080)

            # This takes about a second, but misses the deadline if nothing holds the other back.
            deadline = time.monotonic() + 15
            for _ in range(tiles):
                reader.next_tile()
                assert time.monotonic() < deadline, "the reader was starved"
            stop.set()
            time.sleep(0.1)


def flood_of_clips():
    """One reader sends 1,000 of the largest clips a second, for 10 seconds, while others read."""
    def flood(reader, started):
        for i in range(10_000):
            time.sleep(max(started + i / 1000 - time.monotonic(), 0))
            fields = struct.pack(">IB4H", i, 0, i % 4000, i // 4000, 4096, 4096)
            reader.send(CLIP, reader.ticket + fields)

    with server(1, 9000, 6500):
        greedy = visit(1, "127.0.0.2")
        greedy.look_at(9, 0, 0, 1, 1)
        greedy.next_tile()
        flooding = threading.Thread(target=flood, args=(greedy, time.monotonic()), daemon=True)
        flooding.start()
        time.sleep(1)

        reader = visit(1)
        missing = {(0, column, row) for column in range(2040 // 32, 3959 // 32 + 1)
                   for row in range(2460 // 32, 3539 // 32 + 1)}
        deadline = time.monotonic() + 2
        reader.look_at(0, 3000, 3000, 1920, 1080)
        while missing:
            missing.discard(reader.next_tile())
        assert time.monotonic() < deadline, "the view took too long"
        reader.close()

        # This one shares the flood's time, so it's slower, but it isn't shut out.
        neighbor = visit(1, "127.0.0.2")
        neighbor.look_at(9, 0, 0, 1, 1)
        neighbor.next_tile()
        rectangles = [(320, 4910, 1000, 210)]
        neighbor.collect(rectangles, neighbor.clip(rectangles))
        assert flooding.is_alive(), "the neighbor had to wait for the flood to end"
        flooding.join()


ragged_page_over_a_bad_network()
ragged_rectangles_over_a_bad_network()
most_readers()
greedy_neighbor("127.0.0.2", count=32, tiles=20_000)
greedy_neighbor("127.0.0.1", count=4, tiles=200)  # These use the reader's own share of the time.
flood_of_clips()
