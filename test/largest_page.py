#!/usr/bin/env python3
"""Looks at the far corner of the largest page, then takes the largest view, and saves it all."""
from harness import server, visit

with server(1, 32768, 32768):
    reader = visit(1)
    assert reader.checksum == 0x759070bb
    reader.look_at(0, 32767, 32767, 1, 1)
    assert [reader.next_tile() for _ in range(11)] == [
        (level, 1023 >> level, 1023 >> level) for level in range(10, -1, -1)]
    reader.look_at(0, 16384, 16384, 8192, 8192)
    reader.finish()
