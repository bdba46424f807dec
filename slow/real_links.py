#!/usr/bin/env python3
"""Runs the demo reader against the built server, over links that are delayed or slow.

Usage: PROGRAM=tmp/main PORT=9000 slow/real_links.py
"""
import concurrent.futures
import pathlib
import subprocess
import sys
import tempfile
import time

TOP = pathlib.Path(__file__).resolve().parent.parent
sys.path.insert(0, str(TOP / "test"))
from harness import link, server, visit


def save_the_page(**options):
    """The reader fails unless the page matches its checksum."""
    started = time.monotonic()
    with tempfile.NamedTemporaryFile() as file:
        address = f"127.0.0.1:{link(0.05, **options)}"
        subprocess.run([sys.executable, TOP / "demo/reader.py", address, "1", file.name], check=True)
    assert time.monotonic() - started > 60


def save_the_page_after_a_lapse():
    until = time.monotonic() + 63
    save_the_page(loses=lambda datagram: datagram[0] == 0x05 and time.monotonic() < until)


def save_one_line():
    """The line alone needs 88 seconds of this link, so the reader has to renew."""
    started = time.monotonic()
    with tempfile.NamedTemporaryFile() as file:
        address = f"127.0.0.1:{link(0.05, kbits=250)}"
        command = [sys.executable, TOP / "demo/reader.py", address, "1", file.name]
        subprocess.run(command + ["320,4910,8370,210"], check=True)
    took = time.monotonic() - started
    print(f"250 kbit/s: one line in {took:.1f} s")
    assert took < 95


def move_to_another_line(kbits, round_trip, stay, limit):
    reader = visit(1, port=link(round_trip, kbits))
    reader.look_at(0, 3000, 3000, 1000, 100)
    held, moved = set(), time.monotonic() + stay
    while time.monotonic() < moved:
        held.add(reader.next_tile())

    reader.look_at(0, 6500, 5000, 1000, 100)
    visible = [(level, column, row) for level in range(9, -1, -1)
               for column in range(6000 >> 5 + level, (6999 >> 5 + level) + 1)
               for row in range(4950 >> 5 + level, (5049 >> 5 + level) + 1)]
    assert len(visible) == 195
    missing, times, arrivals, repeats = set(visible) - held, [], 0, 0
    while missing:
        tile = reader.next_tile()
        arrivals += 1
        repeats += tile in held
        held.add(tile)
        if tile in missing:
            missing.remove(tile)
            times.append(time.monotonic() - moved)

    print(f"{kbits} kbit/s: first in {times[0]:.1f} s, all in {times[-1]:.1f} s, {repeats} repeats")
    assert times[0] <= 2 and times[-1] <= limit and 10 * repeats <= arrivals
    reader.close()


with server(1, 9000, 6500), concurrent.futures.ThreadPoolExecutor(5) as pool:
    for job in [
        pool.submit(save_the_page),
        pool.submit(save_the_page_after_a_lapse),
        pool.submit(save_one_line),
        pool.submit(move_to_another_line, 250, 0.05, stay=20, limit=10.5),
        pool.submit(move_to_another_line, 64, 0.3, stay=40, limit=35),
    ]:
        job.result()
