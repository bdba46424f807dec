#!/usr/bin/env python3
"""Runs the built server against demo/reader.py, for what a simulation can't show: real sockets,
many addresses and the largest sizes."""
import contextlib
import os
import pathlib
import random
import socket
import subprocess
import sys
import threading
import time

sys.dont_write_bytecode = True
sys.path.insert(0, str(pathlib.Path(__file__).resolve().parent.parent / "demo"))
from reader import Reader, Refused

PORT = int(os.environ["PORT"])


@contextlib.contextmanager
def server(pages, width, height):
    options = f"--listen 127.0.0.1:{PORT} --pages {pages} --width {width} --height {height}"
    process = subprocess.Popen([os.environ["PROGRAM"], *options.split()], stdout=subprocess.PIPE)
    try:
        assert process.stdout.readline().startswith(b"listening")
        yield
        process.terminate()
        assert process.wait(10) == 0
    finally:
        process.kill()


class BadNetwork(socket.socket):
    """Damages a tenth of the datagrams in each direction."""
    dice = random.Random(1)

    def spoil(self, datagram):
        damaged = bytearray(datagram)
        if self.dice.random() < 0.1:
            damaged[self.dice.randrange(len(damaged))] ^= self.dice.randrange(1, 256)
        return bytes(damaged)

    def send(self, datagram):
        return super().send(self.spoil(datagram))

    def recv(self, size):
        return self.spoil(super().recv(size))


def visit(page, address="127.0.0.1", network=socket.socket):
    connection = network(socket.AF_INET, socket.SOCK_DGRAM)
    connection.bind((address, 0))
    connection.connect(("127.0.0.1", PORT))
    return Reader(connection, page)


def ragged_page_over_a_bad_network():
    with server(2, 2001, 1403):
        reader = visit(2, network=BadNetwork)
        for x in range(0, 2001, 500):
            reader.look_at(x % 3, x, 700, 600, 60)
            for _ in range(100):
                reader.next_tile()
        assert [len(line) for line in reader.finish()] == [2001] * 1403


def most_readers():
    with server(1, 300, 200):
        readers = [visit(1, f"127.0.0.{1 + i // 32}") for i in range(257)]
        for reader in readers[:256]:
            reader.look_at(0, 0, 0, 100, 100)
            assert reader.next_tile() == (4, 0, 0)

        readers[256].look_at(0, 0, 0, 100, 100)
        try:
            readers[256].next_tile()
            raise AssertionError("a 257th reader was let in")
        except Refused as refusal:
            assert str(refusal) == "busy"

        for reader in readers[:256]:
            reader.finish()


def greedy_neighbor():
    """One address asks for the largest views without a pause, while another reads."""
    def pester(readers, closes, stop):
        while not stop.wait(0.005):
            for reader in readers:
                reader.look_at(0, 4000 + reader.sequence % 2, 4000, 8192, 8192)
                if closes:
                    reader.close()

    for closes in [False, True]:
        with server(1, 8192, 8192):
            stop = threading.Event()
            greedy = [visit(1, "127.0.0.2") for _ in range(32)]
            threading.Thread(target=pester, args=(greedy, closes, stop), daemon=True).start()
            time.sleep(0.2)
            reader = visit(1)
            reader.look_at(0, 4000, 4000, 1920, 1080)

            # This takes under a second, but misses the deadline if nothing holds the other back.
            deadline = time.monotonic() + 15
            for _ in range(20_000):
                reader.next_tile()
                assert time.monotonic() < deadline, "the reader was starved"
            stop.set()
            time.sleep(0.1)


def most_pages():
    with server(1000, 1, 1):
        reader = visit(1000)
        reader.look_at(0, 0, 0, 1, 1)
        reader.finish()


def largest_page_and_view():
    with server(1, 32768, 32768):
        reader = visit(1)
        reader.look_at(0, 32767, 32767, 1, 1)
        assert [reader.next_tile() for _ in range(11)] == [
            (level, 1023 >> level, 1023 >> level) for level in range(10, -1, -1)]
        reader.look_at(0, 16384, 16384, 8192, 8192)
        reader.finish()


if __name__ == "__main__":
    for check in [ragged_page_over_a_bad_network, most_readers, greedy_neighbor, most_pages,
                  largest_page_and_view]:
        started = time.monotonic()
        check()
        print(f"{check.__name__}: {time.monotonic() - started:.1f} s", flush=True)
