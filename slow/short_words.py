#!/usr/bin/env python3
"""Times the built program on random masks in short words. Any verdict is due in about 20 seconds.

Run it as `PROGRAM=tmp/main slow/short_words.py`. It takes a few minutes."""
import os
import random
import subprocess

MASKS = 40


def limit(gain, tilt, form):
    return f"{gain:.3f}:{gain + tilt:.3f}{form}" if tilt else f"{gain:.3f}"


def random_mask(rng):
    """Two to five bands with gaps between them, which may slope or have a loose ceiling."""
    count = rng.randint(2, 5)
    edges = sorted(rng.sample(range(250, 24001, 250), 2 * count))
    floored = rng.randrange(count)
    lines = ["rate 48000"]
    for i in range(count):
        slope = rng.choice([0, 0, rng.uniform(-10, 10)]), rng.choice(["", ":log"])
        if i == floored or rng.random() < 0.4:
            gain, room = rng.choice([0, rng.uniform(-45, 20)]), 10 ** rng.uniform(-1.3, 0.6)
            ceiling = gain + room + rng.choice([0, 0, rng.uniform(5, 40)])
            limits = f"{limit(gain - room, *slope)} {limit(ceiling, *slope)}"
        else:
            limits = f"none {limit(-rng.uniform(20, 120), *slope)}"
        lines.append(f"band b{i} {edges[2 * i]} {edges[2 * i + 1]} {limits}")
    return "\n".join(lines)


for seed in range(MASKS):
    rng = random.Random(seed)
    mask = random_mask(rng)
    options = ["--bits", str(rng.randint(2, 8))] + rng.choice([[], [], ["--unity"]])
    before = os.times().children_user
    result = subprocess.run(
        [os.environ["PROGRAM"], "-", *options], input=mask, capture_output=True, text=True
    )
    seconds = os.times().children_user - before
    assert result.returncode in (0, 1), (seed, result)
    assert seconds < 25, f"seed {seed} took {seconds:.0f} seconds with {options}:\n{mask}"
