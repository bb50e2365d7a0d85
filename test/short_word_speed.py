#!/usr/bin/env python3
"""Times the built program in a word that's too small, against an ordinary mask in the same word.

A bound in seconds would depend on the machine and on the build, which is three times as slow
without --thorough. So slow/short_words.py has that bound."""
from program import LOWPASS, OVERFLOWING, run

LIFT = """rate 48000
band lift 0.01  3000  -1:9:log 30:40:log
band stop 9250  13000 none     -80:-77
band tone 15250 15250 none     -120"""

SHELF = """rate 48000
band low   250   7000  none    -60
band pass  10750 13000 -0.1    0.1
band shelf 16000 18000 -43     -40
band top   19750 24000 -20:-10 10:20"""


def seconds_to_fail(mask, **options):
    result = run(mask, bits=4, **options)
    assert result.failed() and "raise --bits" in result.stderr, result
    return result.seconds


usual = seconds_to_fail(LOWPASS)
for mask, options in [(LIFT, {}), (SHELF, {"max_taps": 40}), (OVERFLOWING, {"unity": True})]:
    seconds = seconds_to_fail(mask, **options)
    assert seconds < 12 * usual, (mask, seconds, usual)
