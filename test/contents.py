#!/usr/bin/env python3
"""Has the demo reader print the contents, through a relay that can lose or repeat datagrams."""
import itertools
import select
import socket
import subprocess
import sys

from harness import PORT, server
import reader


def printed(copies=lambda datagram: [datagram]):
    near, far = (socket.socket(socket.AF_INET, socket.SOCK_DGRAM) for _ in range(2))
    near.bind(("127.0.0.1", 0))
    far.connect(("127.0.0.1", PORT))
    command = [sys.executable, reader.__file__, f"127.0.0.1:{near.getsockname()[1]}", "contents"]
    with open("contents.txt", "w") as output:
        process = subprocess.Popen(command, stdout=output)
    while process.poll() is None:
        ready, _, _ = select.select([near, far], [], [], 0.1)
        if near in ready:
            request, address = near.recvfrom(2000)
            for copy in copies(request):
                far.send(copy)
        if far in ready:
            for copy in copies(far.recv(2000)):
                near.sendto(copy, address)
    assert process.returncode == 0
    with open("contents.txt") as output:
        return output.read().splitlines()


def in_turn(*fates):
    """Each fate is for one datagram, and they then begin again."""
    fates = itertools.cycle(fates)
    return lambda datagram: {
        "arrives": [datagram],
        "lost": [],
        "damaged": [datagram.replace(b"18", b"19", 1)],
        "repeated": [datagram, datagram],
    }[next(fates)]


def expected(pages):
    years = itertools.cycle([*range(1831, 1880), 1830])
    return [f"{page} Baptisms in the Parish of Kilcloonagh, {year}"
            for page, year in zip(range(1, pages + 1), years)]


with server(60, 100, 100):
    lines = printed()
    assert lines == expected(60) and lines[-1] == "60 Baptisms in the Parish of Kilcloonagh, 1840"
    assert printed(in_turn("lost", "arrives", "lost", "arrives", "arrives")) == lines
    assert printed(in_turn("arrives", "damaged", "arrives", "arrives")) == lines
    assert printed(in_turn("repeated")) == lines

for pages in [1, 27, 1000]:
    with server(pages, 1, 1):
        assert printed() == expected(pages)
