#!/usr/bin/env python3
"""Times the built program in short words, where any verdict is due in about 20 seconds.

Run it as `PROGRAM=tmp/main slow/short_words.py`. It takes a few minutes."""
import random
import sys
from pathlib import Path

sys.path.append(str(Path(__file__).resolve().parent.parent / "test"))
from program import OVERFLOWING, run

MASKS = 40
MAX_SECONDS = 25


def limit(gain, tilt, form):
    return f"{gain:.3f}:{gain + tilt:.3f}{form}" if tilt else f"{gain:.3f}"


def random_mask(rng):
    """Two to five bands with gaps between them, which may slope or have a loose ceiling."""
    count = rng.randint(2, 5)
    edges = sorted(rng.sample(range(250, 24001, 250), 2 * count))
    floored = rng.randrange(count)
    lines = ["rate 48000"]
    for i in range(count):
        slope = rng.choice([0, 0, rng.uniform(-10, 10)]), rng.choice(["", ":log"])
        if i == floored or rng.random() < 0.4:
            gain, room = rng.choice([0, rng.uniform(-45, 20)]), 10 ** rng.uniform(-1.3, 0.6)
            ceiling = gain + room + rng.choice([0, 0, rng.uniform(5, 40)])
            limits = f"{limit(gain - room, *slope)} {limit(ceiling, *slope)}"
        else:
            limits = f"none {limit(-rng.uniform(20, 120), *slope)}"
        lines.append(f"band b{i} {edges[2 * i]} {edges[2 * i + 1]} {limits}")
    return "\n".join(lines)


result = run(OVERFLOWING, bits=4, unity=True)
assert result.failed() and "raise --bits" in result.stderr and result.seconds < MAX_SECONDS, result

for seed in range(MASKS):
    rng = random.Random(seed)
    mask = random_mask(rng)
    result = run(mask, bits=rng.randint(2, 8), unity=rng.choice([False, False, True]))
    assert (result.passed() or result.failed()) and result.seconds < MAX_SECONDS, (seed, result)
