#!/usr/bin/env python3
"""Reads beside greedy neighbors, at the reader's own address and at another."""
import threading
import time

from harness import (
    PORT, ask_for_page, repeating, send_once, server, strips, tiles_in_view, visit, wait_for_tiles)
from reader import OPENED, RENEW, Clip, read_rectangles

LINE = (320, 4910, 1000, 210)


def largest_views(address, count, tiles):
    """Readers at that address ask for the largest views without a pause, while another reads."""
    def pester(readers, closes, stop):
        while not stop.wait(0.005):
            for reader in readers:
                reader.look_at(0, 4000 + reader.view_sequence % 2, 4000, 8192, 8192)
                if closes:
                    reader.close()

    for closes in [False, True]:
        with server(1, 8192, 8192):
            stop = threading.Event()
            greedy = [visit(1, address) for _ in range(count)]
            threading.Thread(target=pester, args=(greedy, closes, stop), daemon=True).start()
            time.sleep(0.2)
            reader = visit(1)
            reader.look_at(0, 4000, 4000, 1920, 1080)

            # This takes about a second, but misses the deadline if nothing holds the other back.
            deadline = time.monotonic() + 15
            for _ in range(tiles):
                reader.next_tile()
                assert time.monotonic() < deadline, "the reader was starved"
            stop.set()
            time.sleep(0.1)


def flood_of_clips():
    """One reader sends 1,000 of the largest clips a second, for 10 seconds, while others read."""
    def flood(reader, started):
        for i in range(10_000):
            time.sleep(max(started + i / 1000 - time.monotonic(), 0))
            send_once(reader, Clip(i, [(i % 4000, i // 4000, 4096, 4096)]))

    with server(1, 9000, 6500):
        greedy = visit(1, "127.0.0.2")
        greedy.begin_for_clipping()
        flooding = threading.Thread(target=flood, args=(greedy, time.monotonic()), daemon=True)
        flooding.start()
        time.sleep(1)

        reader = visit(1)
        finest = tiles_in_view(3000, 3000, 1920, 1080, levels=[0])
        deadline = time.monotonic() + 2
        reader.look_at(0, 3000, 3000, 1920, 1080)
        wait_for_tiles(reader, finest)
        assert time.monotonic() < deadline, "the view took too long"
        reader.close()

        # This one shares the flood's time, so it's slower, but it isn't shut out.
        read_rectangles(visit(1, "127.0.0.2"), [LINE])
        assert flooding.is_alive(), "the neighbor had to wait for the flood to end"
        flooding.join()


def largest_views_and_clips():
    """At the reader's own address, 31 others keep changing the costliest of both."""
    def pester(sequence):
        for reader in greedy:
            reader.look_at(0, 5000 + 997 * sequence % 20000, 16000, 8192, 8192)
            send_once(reader, strips(sequence))
            if sequence % 200 == 0:
                reader.open()
            while (reply := reader.receive(patience=0))[0]:
                if reply[0] == OPENED:
                    reader.send(RENEW, reader.ticket + reply[1][:18])

    with server(1, 32768, 32768):
        greedy = [visit(1) for _ in range(31)]
        with repeating(20, pester):
            time.sleep(3)
            started = time.monotonic()
            ask_for_page(PORT, ",".join(map(str, LINE))).expect_picture()
            took = time.monotonic() - started
            assert took <= 20, f"the line took {took:.1f} s beside greedy neighbors"

            started = time.monotonic()
            read_rectangles(visit(1, "127.0.0.2"), [LINE])
            took = time.monotonic() - started
            assert took <= 2, f"the line took {took:.1f} s from another address"
        for reader in greedy:
            reader.close()


largest_views("127.0.0.2", count=32, tiles=20_000)
largest_views("127.0.0.1", count=4, tiles=200)  # These use the reader's own share of the time.
flood_of_clips()
largest_views_and_clips()
