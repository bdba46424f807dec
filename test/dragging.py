#!/usr/bin/env python3
"""Times a view of the largest page while its reader keeps changing the costliest clip."""
import time

from harness import (
    at_once, link, repeating, send_once, server, strips, tiles_in_view, visit, wait_for_tiles)
from reader import CLIPPED, Clip


def view_while_dragging_a_clip(address, clips_a_second):
    def drag(count):
        nonlocal last
        last = strips(count + 1)
        send_once(reader, last)

    reader, last = visit(1, port=link(0.05, 10_000, address=address)), Clip(1, [])
    reader.look_at(10, 0, 0, 1, 1)  # The first clip is right behind this, before any tile has come.
    send_once(reader, last)
    reader.next_tile()
    reader.acknowledge()
    time.sleep(16)

    missing = tiles_in_view(3000, 3000, 1920, 1080, levels=range(10))
    assert len(missing) == 2908
    started = time.monotonic()
    reader.look_at(0, 3000, 3000, 1920, 1080)
    with repeating(clips_a_second, drag):
        wait_for_tiles(reader, missing)
        took = time.monotonic() - started
    assert took <= 5.2, f"the view took {took:.1f} s, at {clips_a_second} clips a second"

    started = time.monotonic()
    with repeating(1, lambda _: send_once(reader, last)):
        while last.checksums is None:
            last.take_answer(reader.wait_for(CLIPPED))
        took = time.monotonic() - started
    assert took <= 3, f"the last clip took {took:.1f} s"
    reader.close()
    return last.rectangles, last.checksums


def check_checksums(rectangles, checksums):
    reader = visit(1, "127.0.0.5")
    reader.begin_for_clipping()
    reader.clip(rectangles)
    reader.collect(rectangles, checksums)


with server(1, 32768, 32768):
    for answer in at_once((view_while_dragging_a_clip, "127.0.0.3", 10),
                          (view_while_dragging_a_clip, "127.0.0.4", 60)):
        check_checksums(*answer)
