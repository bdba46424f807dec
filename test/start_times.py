#!/usr/bin/env python3
"""Starts the fullest registers of middle-sized pages, and checks that large pages are as ever."""
from harness import seconds_to_start, server, visit

with server(4, 9000, 6500):
    assert [visit(page).checksum for page in [1, 4]] == [0x0830ac2f, 0x3f760dba]

limit = 5 * seconds_to_start(18, 9000, 6500)
for register in [(1000, 1036, 1036), (268, 2000, 2000)]:
    took = seconds_to_start(*register)
    assert took <= limit, f"{register} took {took:.0f} s, of {limit:.0f} allowed"
