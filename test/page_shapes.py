#!/usr/bin/env python3
"""Times pages of every size and shape, none of which may make a register slow to start. A sample of
each register is drawn, since its pages all take about as long."""
import math
import random

from harness import seconds_allowed_to_start, seconds_to_start

MAX_PAGES, MAX_PIXELS, MAX_SIDE = 1000, 2**30, 32768


def seconds_for_the_most(width, height):
    pages = min(MAX_PAGES, MAX_PIXELS // (width * height))
    sample = math.ceil(pages / 50)
    return seconds_to_start(sample, width, height) * pages / sample


# Pages of a million pixels are the worst, since they can reach both limits at once.
dice = random.Random(1)
shapes = [(width, min(MAX_PIXELS // MAX_PAGES // width, MAX_SIDE))
          for width in [2**power + extra for power in range(15) for extra in [0, 1]] + [MAX_SIDE]]
shapes += [(side, side) for side in [1, 250, 500, 750, 2000, 4000, 6000, 6001, 8001]]
shapes += [tuple(round(2**dice.uniform(5, 15)) for _ in range(2)) for _ in range(10)]

limit = seconds_allowed_to_start()
slow = {shape: round(took) for shape in shapes if (took := seconds_for_the_most(*shape)) > limit}
assert not slow, f"{limit:.0f} s are allowed, but these would take longer: {slow}"
