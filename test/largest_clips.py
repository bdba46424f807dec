#!/usr/bin/env python3
"""Saves the largest clips of the largest page: one square, and eight strips from edge to edge."""
from harness import server, visit
from reader import read_rectangles

SQUARE = [(28672, 28672, 4096, 4096)]
COLUMNS = [(left, 0, 64, 32768) for left in [0, 31, 16383, 32704]]
ROWS = [(0, top, 32768, 64) for top in [32704, 16383, 31, 0]]

with server(1, 32768, 32768):
    for rectangles in [SQUARE, COLUMNS + ROWS]:
        lines = read_rectangles(visit(1), rectangles)
        assert sum(map(len, lines)) == 16_777_216
