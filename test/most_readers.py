#!/usr/bin/env python3
"""Has 256 readers save a page at once, and turns away one more."""
from harness import server, visit
from reader import Refused

with server(1, 300, 200):
    readers = [visit(1, f"127.0.0.{1 + i // 32}") for i in range(257)]
    for reader in readers[:256]:
        reader.look_at(0, 0, 0, 100, 100)
        assert reader.next_tile() == (4, 0, 0)

    readers[256].look_at(0, 0, 0, 100, 100)
    try:
        readers[256].next_tile()
        raise AssertionError("a 257th reader was let in")
    except Refused as refusal:
        assert str(refusal) == "busy"

    for reader in readers[:256]:
        reader.finish()
