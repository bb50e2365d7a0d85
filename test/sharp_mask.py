#!/usr/bin/env python3
"""Runs the built program on a sharp mask under a raised --max-taps. slow/ has longer ones."""
import os
import subprocess


def run(bands, options):
    command = [os.environ["PROGRAM"], "-", *options.split()]
    return subprocess.run(command, input=f"rate 48000\n{bands}", capture_output=True, text=True)


short = run("band pass 0 7500 -1 1\nband stop 7520 24000 none -80", "--unity --max-taps 1000")
assert short.returncode == 1 and short.stdout.startswith("FAIL"), short

easy = run("band pass 0 8000 -0.1 0.1\nband stop 12000 24000 none -60", f"--max-taps {2**63 - 1}")
assert easy.stdout.startswith("PASS: the mask is met by 33 taps"), easy
