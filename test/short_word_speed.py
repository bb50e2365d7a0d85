#!/usr/bin/env python3
"""Times the built program in a word that's too small, against an ordinary mask in the same word.

README.md's 20 seconds are about 12 times what that one takes. A bound in seconds would depend on
the build, which is three times as slow without --thorough, so slow/short_words.py has that."""
import os
import subprocess

LOWPASS = "rate 48000\nband pass 0 8000 -0.1 0.1\nband stop 12000 24000 none -60"

LIFT = """rate 48000
band lift 0.01  3000  -1:9:log 30:40:log
band stop 9250  13000 none     -80:-77
band tone 15250 15250 none     -120"""

SHELF = """rate 48000
band low   250   7000  none    -60
band pass  10750 13000 -0.1    0.1
band shelf 16000 18000 -43     -40
band top   19750 24000 -20:-10 10:20"""


def seconds_to_fail(mask, options):
    command = [os.environ["PROGRAM"], "-", *options.split()]
    before = os.times().children_user
    result = subprocess.run(command, input=mask, capture_output=True, text=True)
    seconds = os.times().children_user - before
    assert result.returncode == 1 and "raise --bits" in result.stderr, result
    return seconds


usual = seconds_to_fail(LOWPASS, "--bits 4")
for mask, options in [(LIFT, "--bits 4"), (SHELF, "--bits 4 --max-taps 40")]:
    seconds = seconds_to_fail(mask, options)
    assert seconds < 12 * usual, (seconds, usual)
