#!/usr/bin/env python3
"""Runs the built program under a --max-taps that's lowered or raised. slow/ has longer filters."""
from program import LOWPASS, run

# The default's filter goes over the hold on gain where no band applies.
OVER_THE_HOLD = "rate 2\nband stop 0 0 none -19\nband pass 0.0028 0.0028 1.8 2.8"
WARNING = (
    "maskfit: warning: the gain is 18.0 dB at 0.42008 Hz, where no band applies."
    " The hold is 8.8 dB.\n"
)

# Double precision can't resolve this, so some lengths seem not to fit though shorter ones do.
UNRESOLVED = """rate 2
band low 0 0.245 98.8 101.2
band gap 0.418 0.471 none -194
band high 0.689 0.711 99.8 100.2
band top 0.96 1 none -169"""

SHARP = "rate 48000\nband pass 0 7500 -1 1\nband stop 7520 24000 none -80"


def check_same_at_its_length(mask, bits, length, stderr=""):
    usual, limited = run(mask, bits), run(mask, bits, length)
    assert usual.stdout.startswith(f"PASS: the mask is met by {length} taps"), usual
    assert (limited.exit_code, limited.stdout) == (0, usual.stdout), limited
    assert limited.stderr == usual.stderr == stderr, (limited, usual)


def check_advice_when_the_default_fails_too():
    coarse = run("rate 2\nband flat 0 1 -3 -2.9", bits=2, max_taps=3)
    advice = "Length 1 fits before rounding, so raise --bits, or else --max-taps.\n"
    assert coarse.failed() and coarse.stderr.endswith(advice), coarse


def check_quick_when_nothing_fits():
    """Trying every length would take several seconds in any build, and this takes almost none."""
    short = run("rate 2\nband pass 0 0.3 -0.1 0.1\nband stop 0.5 1 none -60", bits=4, max_taps=20)
    assert short.failed() and "None fits before rounding" in short.stderr, short
    assert short.seconds < 1, short


def check_sharp_mask_gets_a_report():
    short = run(SHARP, max_taps=1000, unity=True)
    assert short.failed(), short


def check_highest_limit():
    easy = run(LOWPASS, max_taps=2**63 - 1)
    assert easy.stdout.startswith("PASS: the mask is met by 33 taps"), easy


check_same_at_its_length(OVER_THE_HOLD, bits=2, length=240, stderr=WARNING)
check_same_at_its_length(UNRESOLVED, bits=53, length=71)
check_advice_when_the_default_fails_too()
check_quick_when_nothing_fits()
check_sharp_mask_gets_a_report()
check_highest_limit()
