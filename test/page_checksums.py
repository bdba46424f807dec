#!/usr/bin/env python3
"""Checks that pages of each kind of paper come out exactly as they always have."""
from harness import server, visit

PAGE_1 = {
    # The paper is blended over steps of 1, 2, 3 and 4 pixels.
    (100, 100): 0xdcebf112,
    (251, 181): 0x140d1b43,
    (501, 361): 0xa45d37ee,
    (1036, 1036): 0x90e4c28e,

    # The last that's blended, and the first that's in blocks.
    (6000, 4000): 0xee0dc5f5,
    (6001, 4000): 0xb86c4af0,

    # Nearly all of its lines are tall, or wide.
    (17, 32768): 0xc937d5e4,
    (32768, 17): 0xec19facc,

    # As many pixels as a default page has, in other shapes.
    (7649, 7649): 0x80d290ef,
    (9001, 6501): 0x29184652,
    (32768, 1786): 0x0f1b75d6,
    (1786, 32768): 0xff8c5b62,
}

for size, checksum in PAGE_1.items():
    with server(1, *size):
        assert visit(1).checksum == checksum, size

with server(4, 9000, 6500):
    assert [visit(page).checksum for page in [1, 4]] == [0x0830ac2f, 0x3f760dba]
