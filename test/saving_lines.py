#!/usr/bin/env python3
"""Runs the demo reader with rectangles, through a relay that counts its tiles."""
import os
import select
import socket
import struct
import subprocess
import sys
import zlib

from harness import PORT, server
import reader

CLIP, TILE, CLIPPED = 0x06, 0x82, 0x84
HEADING_AND_BAPTISM = ["1050,240,7200,470", "320,4910,8370,210"]


def save(path, rectangles, alter=lambda datagram: datagram):
    """Returns the reader's exit code, its complaint, and how many different tiles it got."""
    near, far = (socket.socket(socket.AF_INET, socket.SOCK_DGRAM) for _ in range(2))
    near.bind(("127.0.0.1", 0))
    far.connect(("127.0.0.1", PORT))
    command = [sys.executable, reader.__file__, f"127.0.0.1:{near.getsockname()[1]}", "1", path]
    process = subprocess.Popen(command + rectangles, stderr=subprocess.PIPE, text=True)
    tiles = set()
    while process.poll() is None:
        ready, _, _ = select.select([near, far], [], [], 0.1)
        if near in ready:
            request, address = near.recvfrom(1200)
            if request := alter(request):
                far.send(request)
        if far in ready and (reply := alter(far.recv(1200))):
            near.sendto(reply, address)
            if reply[0] == TILE:
                tiles.add(reply[19:24])
    return process.returncode, process.stderr.read(), len(tiles)


def size_and_checksum(path):
    with open(path, "rb") as file:
        png = file.read()
    width, height = struct.unpack_from(">II", png, 16)
    lines = zlib.decompress(png[41:-16])
    pixels = b"".join(lines[at + 1:at + 1 + width] for at in range(0, len(lines), width + 1))
    return width, height, zlib.crc32(pixels)


def losing_the_first(count):
    """Loses that many clips, and then that many answers."""
    left = {CLIP: count, CLIPPED: count}

    def alter(datagram):
        if not left.get(datagram[0]):
            return datagram
        left[datagram[0]] -= 1
    return alter


def with_a_wrong_checksum(datagram):
    if datagram[0] != CLIPPED:
        return datagram
    body = datagram[:-5] + bytes([datagram[-5] ^ 1])
    return body + struct.pack(">I", zlib.crc32(body))


with server(1, 9000, 6500):
    for losses in [0, 3]:
        code, _, tiles = save(f"{losses}.png", HEADING_AND_BAPTISM, losing_the_first(losses))
        assert code == 0 and tiles < 8000
        assert size_and_checksum(f"{losses}.png") == (8370, 680, 0xb445509d)

    # All of its tiles come before the answer does.
    assert save("pixel.png", ["8999,6499,1,1"], losing_the_first(8))[0] == 0
    assert size_and_checksum("pixel.png") == (1, 1, 0x52678846)

    for rectangles in [["0,0,9001,1"], ["0,0,70000,1"], ["-1,0,1,1"], ["0,0,1,1"] * 200]:
        assert save("bad.png", rectangles)[:2] == (1, "reader.py: bad clip\n")
    assert save("bad.png", ["0,0,1"])[:2] == (1, "reader.py: 0,0,1 isn't LEFT,TOP,WIDTH,HEIGHT\n")
    code, complaint, _ = save("bad.png", HEADING_AND_BAPTISM, with_a_wrong_checksum)
    assert code == 1 and "checksum" in complaint
    assert not os.path.exists("bad.png")
