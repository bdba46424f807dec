#!/usr/bin/env python3
"""Saves a ragged page, and ragged parts of it, over a network that damages datagrams."""
import random
import socket

from harness import server, visit
from reader import read_rectangles


class BadNetwork(socket.socket):
    """Damages a tenth of the datagrams in each direction."""
    dice = random.Random(1)

    def spoil(self, datagram):
        damaged = bytearray(datagram)
        if self.dice.random() < 0.1:
            damaged[self.dice.randrange(len(damaged))] ^= self.dice.randrange(1, 256)
        return bytes(damaged)

    def send(self, datagram):
        return super().send(self.spoil(datagram))

    def recv(self, size):
        return self.spoil(super().recv(size))


def whole_page():
    reader = visit(2, network=BadNetwork)
    for x in range(0, 2001, 500):
        reader.look_at(x % 3, x, 700, 600, 60)
        for _ in range(100):
            reader.next_tile()
    assert [len(line) for line in reader.finish()] == [2001] * 1403


def rectangles():
    reader = visit(2, network=BadNetwork)
    lines = read_rectangles(reader, [(1990, 1390, 11, 13), (31, 31, 1970, 2), (1999, 0, 2, 1403)])
    assert [len(line) for line in lines] == [11] * 13 + [1970] * 2 + [2] * 1403


with server(2, 2001, 1403):
    whole_page()
    rectangles()
