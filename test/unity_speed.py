#!/usr/bin/env python3
"""Times the built program with --unity."""
import os
import subprocess


def run(mask, bits):
    command = [os.environ["PROGRAM"], "-", "--bits", str(bits), "--unity"]
    before = os.times().children_user
    result = subprocess.run(command, input=mask, capture_output=True, text=True)
    return result, os.times().children_user - before


def check_lowpass_in_every_word():
    mask = "rate 48000\nband pass 0 8000 -0.1 0.1\nband stop 12000 24000 none -60"
    for bits in range(12, 54):
        result, seconds = run(mask, bits)
        taps = [int(word) for word in result.stdout.split(")\n")[-1].split()]
        assert result.returncode == 0 and len(taps) <= 36 and seconds < 3, (result, seconds)
        assert f"by 2^-{sum(taps).bit_length() - 1})" in result.stdout, result
        assert sum(taps) == 1 << (sum(taps).bit_length() - 1), result


def check_word_too_short():
    """Most good moves overflow the middle tap here. Judging each in full took over a minute."""
    mask = """rate 2
    band low 0.12207632218816784 0.37664074027956385 none -10.369733057602932
    band quiet 0.4672169207513731 0.5278556037553284 -67.42884867256586 -64.99078909514245
    band null 0.5490982510362792 0.5490982510362792 none -125.90545571895365"""
    result, seconds = run(mask, bits=4)
    assert result.returncode == 1 and "raise --bits" in result.stderr, result
    assert seconds < 25, seconds


check_lowpass_in_every_word()
check_word_too_short()
