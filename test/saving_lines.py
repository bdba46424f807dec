#!/usr/bin/env python3
"""Runs the demo reader with rectangles, over links that lose or spoil its clip's datagrams."""
import struct
import zlib

from harness import PORT, ask_for_page, link, losing, server, size_and_checksum
from reader import CLIP, CLIPPED, TILE

HEADING_AND_BAPTISM = ["1050,240,7200,470", "320,4910,8370,210"]


def losing_the_first(count):
    """Loses that many clips, and then that many answers."""
    left = {CLIP: count, CLIPPED: count}

    def is_lost(datagram):
        if not left.get(datagram[0]):
            return False
        left[datagram[0]] -= 1
        return True
    return losing(is_lost)


def noting_tiles(tiles, alter):
    """Adds each tile's place to that set."""
    def note(datagram):
        if datagram[0] == TILE:
            tiles.add(datagram[19:24])
        return alter(datagram)
    return note


def with_a_wrong_checksum(datagram):
    if datagram[0] != CLIPPED:
        return [datagram]
    body = datagram[:-5] + bytes([datagram[-5] ^ 1])
    return [body + struct.pack(">I", zlib.crc32(body))]


with server(1, 9000, 6500):
    for losses in [0, 3]:
        tiles = set()
        port = link(alter=noting_tiles(tiles, losing_the_first(losses)))
        picture = ask_for_page(port, *HEADING_AND_BAPTISM).expect_picture()
        assert size_and_checksum(picture) == (8370, 680, 0xb445509d) and len(tiles) < 8000

    # All of its tiles come before the answer does.
    picture = ask_for_page(link(alter=losing_the_first(8)), "8999,6499,1,1").expect_picture()
    assert size_and_checksum(picture) == (1, 1, 0x52678846)

    for rectangles in [["0,0,9001,1"], ["0,0,70000,1"], ["-1,0,1,1"], ["0,0,1,1"] * 200]:
        ask_for_page(PORT, *rectangles).expect_complaint("bad clip")
    ask_for_page(PORT, "0,0,1").expect_complaint("0,0,1 isn't LEFT,TOP,WIDTH,HEIGHT")
    run = ask_for_page(link(alter=with_a_wrong_checksum), *HEADING_AND_BAPTISM)
    run.expect_complaint("the page doesn't match its checksum")
