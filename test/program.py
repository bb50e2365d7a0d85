"""What the scripts here and in slow/ share: running and timing the built program, and two masks."""
import os
import subprocess
from dataclasses import dataclass

LOWPASS = "rate 48000\nband pass 0 8000 -0.1 0.1\nband stop 12000 24000 none -60"

# With --unity in a word of 4 bits, most good moves overflow the middle tap.
OVERFLOWING = """rate 2
band low 0.12207632218816784 0.37664074027956385 none -10.369733057602932
band quiet 0.4672169207513731 0.5278556037553284 -67.42884867256586 -64.99078909514245
band null 0.5490982510362792 0.5490982510362792 none -125.90545571895365"""


@dataclass
class Result:
    """It keeps the mask and the options, so that an assertion which prints it can be repeated."""

    mask: str
    options: list
    exit_code: int
    stdout: str
    stderr: str
    seconds: float  # of the processor's time, and not the clock's

    def passed(self):
        return self.exit_code == 0 and self.stdout.startswith("PASS")

    def failed(self):
        return self.exit_code == 1 and self.stdout.startswith("FAIL")

    def coefficients(self):
        return [int(word) for word in self.stdout.split(")\n")[-1].split()]


def run(mask, bits=None, max_taps=None, unity=False):
    options = ["--unity"] if unity else []
    for name, value in [("--bits", bits), ("--max-taps", max_taps)]:
        if value is not None:
            options += [name, str(value)]

    before = os.times().children_user
    command = [os.environ["PROGRAM"], "-", *options]
    done = subprocess.run(command, input=mask, capture_output=True, text=True)
    seconds = os.times().children_user - before
    return Result(mask, options, done.returncode, done.stdout, done.stderr, seconds)
