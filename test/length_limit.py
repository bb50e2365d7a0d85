#!/usr/bin/env python3
"""Runs the built program under a low --max-taps, where it may have to try every length to 255."""
import os
import subprocess


def run(mask, bits, max_taps=255, options=()):
    command = [os.environ["PROGRAM"], "-", "--bits", str(bits), "--max-taps", str(max_taps)]
    return subprocess.run([*command, *options], input=mask, capture_output=True, text=True)


def check_word_too_short():
    coarse = run("rate 2\nband flat 0 1 -3 -2.9", bits=2, max_taps=3)
    assert coarse.returncode == 1 and coarse.stdout.startswith("FAIL"), coarse
    advice = "Length 1 fits before rounding, so raise --bits, or else --max-taps.\n"
    assert coarse.stderr.endswith(advice), coarse


def check_quick_when_nothing_fits():
    """Trying every length for this mask would take about ten seconds."""
    mask = "rate 2\nband pass 0 0.3 -0.1 0.1\nband stop 0.5 1 none -60"
    before = os.times().children_user
    short = run(mask, bits=4, max_taps=20)
    seconds = os.times().children_user - before
    assert short.returncode == 1 and "None fits before rounding" in short.stderr, short
    assert seconds < 1, seconds


def check_same_at_its_length(mask, bits, length, stderr=""):
    usual, limited = run(mask, bits), run(mask, bits, length)
    assert usual.stdout.startswith(f"PASS: the mask is met by {length} taps"), usual
    assert (limited.returncode, limited.stdout) == (0, usual.stdout), limited
    assert limited.stderr == usual.stderr == stderr, (limited, usual)


def check_warns_at_the_default_limit():
    mask = "rate 48000\nband pass 0 3000 -0.05 0.05\nband stop 11000 13000 none -80"
    usual = run(mask, bits=6, options=["--unity"])
    assert usual.returncode == 0, usual
    assert usual.stderr.startswith("maskfit: warning: the gain is 6.8 dB at "), usual


# The default's filter goes over the hold on gain where no band applies.
OVER_THE_HOLD = "rate 2\nband stop 0 0 none -19\nband pass 0.0028 0.0028 1.8 2.8"
WARNING = (
    "maskfit: warning: the gain is 18.0 dB at 0.42008 Hz, where no band applies."
    " The hold is 8.8 dB.\n"
)

# Double precision can't resolve this, so some lengths seem not to fit though shorter ones do.
UNRESOLVED = """rate 2
band low 0 0.245 98.8 101.2
band gap 0.418 0.471 none -194
band high 0.689 0.711 99.8 100.2
band top 0.96 1 none -169"""

check_word_too_short()
check_quick_when_nothing_fits()
check_warns_at_the_default_limit()
check_same_at_its_length(OVER_THE_HOLD, bits=2, length=240, stderr=WARNING)
check_same_at_its_length(UNRESOLVED, bits=53, length=71)
