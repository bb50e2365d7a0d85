#!/usr/bin/env python3
"""Times the built program in a word that's too small, where README.md promises about 20 seconds."""
import os
import subprocess

LIFT = """rate 48000
band lift 0.01  3000  -1:9:log 30:40:log
band stop 9250  13000 none     -80:-77
band tone 15250 15250 none     -120"""

SHELF = """rate 48000
band low   250   7000  none    -60
band pass  10750 13000 -0.1    0.1
band shelf 16000 18000 -43     -40
band top   19750 24000 -20:-10 10:20"""


def check_fails_in_time(mask, options):
    command = [os.environ["PROGRAM"], "-", *options.split()]
    before = os.times().children_user
    result = subprocess.run(command, input=mask, capture_output=True, text=True)
    seconds = os.times().children_user - before
    assert result.returncode == 1 and "raise --bits" in result.stderr, result
    assert seconds < 25, seconds


check_fails_in_time(LIFT, "--bits 4")
check_fails_in_time(SHELF, "--bits 4 --max-taps 40")
