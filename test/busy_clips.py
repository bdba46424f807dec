#!/usr/bin/env python3
"""Runs the largest page with readers who keep changing the costliest clips."""
import contextlib
import threading
import time

from harness import PORT, ask_for_page, at_once, link, server, visit
from reader import CLIP, CLIPPED, OPENED, RENEW, Clip, read_rectangles

LINE = (320, 4910, 1000, 210)


def strips(sequence):
    return Clip(sequence, [(3640 * i + sequence % 50, 0, 64, 32768) for i in range(8)])


def send_once(reader, clip):
    """The reader doesn't wait for the answer, or repeat the clip."""
    reader.send(CLIP, reader.ticket + clip.fields())


@contextlib.contextmanager
def repeating(times_a_second, job):
    """Meanwhile, calls the job with 1, 2 and so on."""
    def run():
        started, count = time.monotonic(), 0
        while not stop.wait(max(started + count / times_a_second - time.monotonic(), 0)):
            count += 1
            job(count)

    stop, thread = threading.Event(), threading.Thread(target=run)
    thread.start()
    try:
        yield
    finally:
        stop.set()
        thread.join()


def one_line_beside_greedy_neighbors():
    def pester(sequence):
        for reader in greedy:
            reader.look_at(0, 5000 + 997 * sequence % 20000, 16000, 8192, 8192)
            send_once(reader, strips(sequence))
            if sequence % 200 == 0:
                reader.open()
            while (reply := reader.receive(patience=0))[0]:
                if reply[0] == OPENED:
                    reader.send(RENEW, reader.ticket + reply[1][:18])

    greedy = [visit(1) for _ in range(31)]
    with repeating(20, pester):
        time.sleep(3)
        started = time.monotonic()
        ask_for_page(PORT, ",".join(map(str, LINE))).expect_picture()
        took = time.monotonic() - started
        assert took <= 20, f"the line took {took:.1f} s beside greedy neighbors"

        started = time.monotonic()
        read_rectangles(visit(1, "127.0.0.2"), [LINE])
        took = time.monotonic() - started
        assert took <= 2, f"the line took {took:.1f} s from another address"
    for reader in greedy:
        reader.close()


def view_while_dragging_a_clip(address, clips_a_second):
    def drag(count):
        nonlocal last
        last = strips(count + 1)
        send_once(reader, last)

    reader, last = visit(1, port=link(0.05, 10_000, address=address)), Clip(1, [])
    reader.look_at(10, 0, 0, 1, 1)
    send_once(reader, last)
    reader.next_tile()
    reader.acknowledge()
    time.sleep(16)

    missing = {(level, column, row) for level in range(10)
               for column in range(2040 >> 5 + level, (3959 >> 5 + level) + 1)
               for row in range(2460 >> 5 + level, (3539 >> 5 + level) + 1)}
    assert len(missing) == 2908
    started = time.monotonic()
    reader.look_at(0, 3000, 3000, 1920, 1080)
    with repeating(clips_a_second, drag):
        while missing:
            missing.discard(reader.next_tile())
        took = time.monotonic() - started
    assert took <= 5.2, f"the view took {took:.1f} s, at {clips_a_second} clips a second"

    started = time.monotonic()
    with repeating(1, lambda _: send_once(reader, last)):
        while last.checksums is None:
            last.take_answer(reader.wait_for(CLIPPED))
        took = time.monotonic() - started
    assert took <= 3, f"the last clip took {took:.1f} s"
    reader.close()
    return last.rectangles, last.checksums


def check_checksums(rectangles, checksums):
    reader = visit(1, "127.0.0.5")
    reader.look_at(10, 0, 0, 1, 1)
    reader.next_tile()
    reader.clip(rectangles)
    reader.collect(rectangles, checksums)


with server(1, 32768, 32768):
    for answer in at_once((view_while_dragging_a_clip, "127.0.0.3", 10),
                          (view_while_dragging_a_clip, "127.0.0.4", 60)):
        check_checksums(*answer)
    one_line_beside_greedy_neighbors()
