#!/usr/bin/env python3
"""Has the demo reader print the contents, over a link that can lose or repeat datagrams."""
import itertools

from harness import PORT, link, run_reader, server


def printed(port):
    run = run_reader(port, "contents")
    assert run.exit_code == 0, run
    return run.output.splitlines()


def in_turn(*fates):
    """Each fate is for one datagram, and they then begin again."""
    fates = itertools.cycle(fates)
    return lambda datagram: {
        "arrives": [datagram],
        "lost": [],
        "damaged": [datagram.replace(b"18", b"19", 1)],
        "repeated": [datagram, datagram],
    }[next(fates)]


def expected(pages):
    years = itertools.cycle([*range(1831, 1880), 1830])
    return [f"{page} Baptisms in the Parish of Kilcloonagh, {year}"
            for page, year in zip(range(1, pages + 1), years)]


with server(60, 100, 100):
    lines = printed(PORT)
    assert lines == expected(60) and lines[-1] == "60 Baptisms in the Parish of Kilcloonagh, 1840"
    assert printed(link(alter=in_turn("lost", "arrives", "lost", "arrives", "arrives"))) == lines
    assert printed(link(alter=in_turn("arrives", "damaged", "arrives", "arrives"))) == lines
    assert printed(link(alter=in_turn("repeated"))) == lines

for pages in [1, 27, 1000]:
    with server(pages, 1, 1):
        assert printed(PORT) == expected(pages)
