#!/usr/bin/env python3
"""Times the start of the fullest registers of middle-sized pages."""
from harness import seconds_allowed_to_start, seconds_to_start

limit = seconds_allowed_to_start()
for register in [(1000, 1036, 1036), (268, 2000, 2000)]:
    took = seconds_to_start(*register)
    assert took <= limit, f"{register} took {took:.0f} s, of {limit:.0f} allowed"
