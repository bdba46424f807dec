#!/usr/bin/env python3
"""Reads the last page of the longest register."""
from harness import server, visit

with server(1000, 1, 1):
    reader = visit(1000)
    reader.look_at(0, 0, 0, 1, 1)
    reader.finish()
