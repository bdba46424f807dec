#!/usr/bin/env python3
"""Runs the demo reader against the built server, over links that are delayed or slow.

Usage: PROGRAM=tmp/main PORT=9000 slow/real_links.py
"""
import pathlib
import sys
import time

sys.path.insert(0, str(pathlib.Path(__file__).resolve().parent.parent / "test"))
from harness import ask_for_page, at_once, link, losing, server, tiles_in_view, visit
from reader import RENEW


def save_the_page(**options):
    started = time.monotonic()
    ask_for_page(link(0.05, **options)).expect_picture()
    assert time.monotonic() - started > 60


def save_the_page_after_a_lapse():
    until = time.monotonic() + 63
    save_the_page(alter=losing(lambda datagram: datagram[0] == RENEW and time.monotonic() < until))


def save_one_line():
    """The line alone needs 88 seconds of this link, so the reader has to renew."""
    started = time.monotonic()
    ask_for_page(link(0.05, kbits=250), "320,4910,8370,210").expect_picture()
    took = time.monotonic() - started
    print(f"250 kbit/s: one line in {took:.1f} s")
    assert took < 95


def move_to_another_line(kbits, round_trip, stay, limit):
    reader = visit(1, port=link(round_trip, kbits))
    reader.look_at(0, 3000, 3000, 1000, 100)
    held, moved = set(), time.monotonic() + stay
    while time.monotonic() < moved:
        held.add(reader.next_tile())

    reader.look_at(0, 6500, 5000, 1000, 100)
    visible = tiles_in_view(6500, 5000, 1000, 100, levels=range(10))
    assert len(visible) == 195
    missing, times, arrivals, repeats = visible - held, [], 0, 0
    while missing:
        tile = reader.next_tile()
        arrivals += 1
        repeats += tile in held
        held.add(tile)
        if tile in missing:
            missing.remove(tile)
            times.append(time.monotonic() - moved)

    print(f"{kbits} kbit/s: first in {times[0]:.1f} s, all in {times[-1]:.1f} s, {repeats} repeats")
    assert times[0] <= 2 and times[-1] <= limit and 10 * repeats <= arrivals
    reader.close()


with server(1, 9000, 6500):
    at_once(
        (save_the_page,),
        (save_the_page_after_a_lapse,),
        (save_one_line,),
        (lambda: move_to_another_line(250, 0.05, stay=20, limit=10.5),),
        (lambda: move_to_another_line(64, 0.3, stay=40, limit=35),),
    )
