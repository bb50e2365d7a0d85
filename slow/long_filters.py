#!/usr/bin/env python3
"""Runs the built program on two masks that need over 1,500 taps.

Run it as `PROGRAM=tmp/main slow/long_filters.py`. It takes about a minute."""
import os
import subprocess


def run(stop_edge, max_taps):
    mask = f"rate 48000\nband pass 0 8000 -0.1 0.1\nband stop {stop_edge} 24000 none -60"
    command = [os.environ["PROGRAM"], "-", "--bits", "24", "--max-taps", str(max_taps)]
    return subprocess.run(command, input=mask, capture_output=True, text=True)


short = run(8030, 1500)
assert short.returncode == 1 and short.stdout.startswith("FAIL"), short

enough = run(8070, 2000)
assert enough.returncode == 0 and enough.stdout.startswith("PASS"), enough
assert len(enough.stdout.split(")\n")[-1].split()) <= 1774, enough
