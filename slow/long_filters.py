#!/usr/bin/env python3
"""Runs the built program on two masks that need over 1,500 taps.

Run it as `PROGRAM=tmp/main slow/long_filters.py`. It takes about a minute."""
import sys
from pathlib import Path

sys.path.append(str(Path(__file__).resolve().parent.parent / "test"))
from program import run


def lowpass(stop_edge):
    return f"rate 48000\nband pass 0 8000 -0.1 0.1\nband stop {stop_edge} 24000 none -60"


short = run(lowpass(8030), bits=24, max_taps=1500)
assert short.failed(), short

enough = run(lowpass(8070), bits=24, max_taps=2000)
assert enough.passed() and len(enough.coefficients()) <= 1774, enough
