#!/usr/bin/env python3
"""Runs the built program under a low --max-taps, where it may have to try every length to 255."""
import os
import subprocess


def run(mask, bits, max_taps=255):
    command = [os.environ["PROGRAM"], "-", "--bits", str(bits), "--max-taps", str(max_taps)]
    return subprocess.run(command, input=mask, capture_output=True, text=True)


def check_word_too_short():
    coarse = run("rate 2\nband flat 0 1 -3 -2.9", bits=2, max_taps=3)
    assert coarse.returncode == 1 and coarse.stdout.startswith("FAIL"), coarse
    advice = "Length 1 fits before rounding, so raise --bits, or else --max-taps.\n"
    assert coarse.stderr.endswith(advice), coarse


check_word_too_short()
