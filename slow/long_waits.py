#!/usr/bin/env python3
"""Runs the demo reader over a link of 64 kbit/s that loses one tile again and again, or goes down.

Usage: PROGRAM=tmp/main PORT=9000 slow/long_waits.py
"""
import functools
import math
import pathlib
import struct
import sys
import time

sys.path.insert(0, str(pathlib.Path(__file__).resolve().parent.parent / "test"))
from harness import ask_for_page, at_once, link, losing, server
from reader import TILE


def save_despite_losing_the_last_tile(copies):
    lost = []

    def is_lost(datagram):
        if datagram[0] == TILE and datagram[19:24] == struct.pack(">BHH", 0, 6, 6):
            lost.append(datagram)
            return len(lost) <= copies

    ask_for_page(link(0.3, 64, losing(is_lost))).expect_picture()
    assert len(lost) > copies


def outage(start, end):
    """The times are from the first datagram."""
    first = functools.cache(time.monotonic)
    return losing(lambda _: start <= -first() + time.monotonic() < end)


def save_despite_an_outage(end):
    ask_for_page(link(0.3, 64, outage(8, end))).expect_picture()


def give_up_on_a_dead_link():
    started = time.monotonic()
    ask_for_page(link(0.3, 64, outage(8, math.inf))).expect_complaint("the server doesn't answer")

    # The tiles that were queued at 8 seconds still arrive.
    assert 68 <= time.monotonic() - started <= 75


with server(1, 200, 200):
    at_once((save_despite_losing_the_last_tile, 2), (save_despite_losing_the_last_tile, 4))
with server(1, 500, 360):
    at_once((save_despite_an_outage, 12), (save_despite_an_outage, 38), (give_up_on_a_dead_link,))
