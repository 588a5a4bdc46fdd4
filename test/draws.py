"""What the scripts that draw their inputs share: their seeds, and a body to start from."""
import multiprocessing
import sys
from decimal import Decimal

from exact import dot

# Each has the principal axes as its rows. Their numbers are exact in decimal, and the tilted ones
# aren't in binary.
UPRIGHT = "1 0 0, 0 1 0, 0 0 1"
FRAMES = [UPRIGHT, UPRIGHT, "0 0 1, 1 0 0, 0 1 0", "0.6 0.8 0, -0.8 0.6 0, 0 0 1",
          "0.36 0.48 -0.8, -0.8 0.6 0, 0.48 0.64 0.6"]


def seeds(usual_count):
    """Returns the usual ones, unless the command line begins with a first seed and a count."""
    first, count = map(int, sys.argv[1:3] or (0, usual_count))
    return range(first, first + count)


def on_all_cores(check, jobs):
    with multiprocessing.Pool() as pool:
        return pool.map(check, jobs, chunksize=1)


def any_axes(rng):
    return [[Decimal(v) for v in row.split()] for row in rng.choice(FRAMES).split(",")]


def inertia_of(axes, moments):
    return [[dot(moments, [axis[i] * axis[j] for axis in axes]) for j in range(3)] for i in range(3)]
