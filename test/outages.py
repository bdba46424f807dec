#!/usr/bin/env python3
"""Has the demo reader save a page, or part of it, over links that go down for up to half a minute,
in any way and at any point after the page is open."""
import errno
import itertools
import os
import random
import socket
import time

from harness import at_once, server, visit
from reader import read_rectangles, read_the_page

RECTANGLES = [(10, 20, 300, 200)]
FAULTS = ["silent", "can't send", "can't receive", "no route", "rejected", "comes back elsewhere"]


class Outage(socket.socket):
    """Goes down for `seconds`, once `datagrams` more have crossed it."""
    datagrams, up_at, is_rejected = float("inf"), None, False

    def is_down(self):
        self.datagrams -= 1
        if self.datagrams < 0 and self.up_at is None:
            self.up_at = time.monotonic() + self.seconds
            if self.fault == "comes back elsewhere":
                with socket.socket(self.family, self.type | socket.SOCK_NONBLOCK) as other:
                    other.bind((self.getsockname()[0], 0))
                    other.connect(self.getpeername())
                    os.dup2(other.fileno(), self.fileno())
        return self.up_at is not None and time.monotonic() < self.up_at

    def send(self, datagram):
        if not self.is_down() or self.fault == "can't receive":
            return super().send(datagram)
        if self.fault == "no route":
            raise OSError(errno.ENETUNREACH, "no route")
        self.is_rejected = self.fault == "rejected"

    def recv(self, size):
        if self.is_rejected:
            self.is_rejected = False
            raise OSError(errno.ECONNREFUSED, "rejected")
        datagram = super().recv(size)
        return b"" if self.is_down() and self.fault != "can't send" else datagram


def read_through_an_outage(address, clips, fault, datagrams, seconds):
    reader = visit(1, address, network=Outage)
    link = reader.connection
    link.fault, link.datagrams, link.seconds = fault, datagrams, seconds
    try:
        lines = read_rectangles(reader, RECTANGLES) if clips else read_the_page(reader)
    except Exception as error:
        raise AssertionError(f"{fault} for {seconds} s after {datagrams} datagrams") from error
    assert len(lines) == (200 if clips else 360) and link.up_at is not None


# The first few datagrams start the reading and clip it, so the longest outage is tried at each.
dice = random.Random(1)
cases = [(clips, fault, *outage)
         for clips, fault in itertools.product([False, True], FAULTS)
         for outage in [(0, 30), (1, 30), (2, 30), (3, 30),
                        (dice.randrange(90), 30), (dice.randrange(90), dice.uniform(0, 30))]]
with server(1, 500, 360):
    at_once(*[(read_through_an_outage, f"127.0.0.{1 + i}", *case) for i, case in enumerate(cases)])
