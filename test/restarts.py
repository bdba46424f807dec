#!/usr/bin/env python3
"""Restarts the server while the demo reader is partway through a page."""
import concurrent.futures
import threading

from harness import ask_for_page, link, losing, server, size_and_checksum
from reader import TILE


def ask_across_a_restart(new_width):
    """Tiles after the first 100 are lost until the server has stopped, so the page can't be done."""
    tiles, has_first_tiles, has_stopped = set(), threading.Event(), threading.Event()

    def is_lost(datagram):
        if datagram[0] != TILE or has_stopped.is_set():
            return False
        if len(tiles) == 100:
            has_first_tiles.set()
            return True
        tiles.add(datagram[19:24])
        return False

    with concurrent.futures.ThreadPoolExecutor() as pool:
        with server(1, 9000, 6500):
            running = pool.submit(ask_for_page, link(alter=losing(is_lost)))
            assert has_first_tiles.wait(30)
        has_stopped.set()
        with server(1, new_width, 6500):
            return running.result()


picture = ask_across_a_restart(new_width=9000).expect_picture()
assert size_and_checksum(picture) == (9000, 6500, 0x0830ac2f)
ask_across_a_restart(new_width=8000).expect_complaint("bad ticket")
