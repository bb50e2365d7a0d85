# Reviews

## 2027-01-09, at e273b96

Tried: several thousand random masks, flat and sloped, with and without `--unity`, in words of 2 to 53 bits; masks drawn around known filters; limits a hair from 0 dB; `--max-taps` at and under a pass; masks of 800 bands; odd text, links, pipes and a full disk. A separate calculation found no wrong verdict, sum, symmetry or word size. No run panicked, and the promise on `--max-taps` held. The ticket's mask takes 33 or 34 taps at 12 to 53 bits. Without `--unity`, 225 masks printed just what the build before it does.

### Bugs

**1. A filter that passes can be far over the 6 dB hold, with no warning.** With `--bits 6 --max-taps 4`:

    rate 48000
    band tilt 3500 4000 -6.1:-9.1 -5.9:-8.9

- Right: where no band applies, the gain stays within 6 dB of the highest limit, so about 0.1 dB at most here. README.md and NOTES.md give the hold with no exception, and the ticket relies on it. A run that goes over should at least say so.
- Seen: PASS, exit 0, and `19 -11 -11 19` at 2^-4. That has 9.8 dB of gain at 15150 Hz, which is 15.7 dB over the highest limit. With `--max-taps 5` the same mask fails, and says that none fits before rounding.
- With `--unity --bits 5 --max-taps 5`, `band tilt 7000 11500 -4:-1 -2:1` passes with `2 -4 12 -4 2` at 2^-3. That's 9.5 dB at 24000 Hz, where the hold is 7 dB.
- Flat masks do it too, by under 1 dB in my trials. I saw it only in words of 8 bits or fewer, under a lowered `--max-taps`.

**2. A word that's too small can take two minutes to fail.** With `--bits 4`:

    rate 48000
    band lift 0.01  3000  -1:9:log 30:40:log
    band stop 9250  13000 none     -80:-77
    band tone 15250 15250 none     -120

- Right: FAIL in about 20 seconds at most. README.md gives about ten for a word that's too small, and twice that under a loose ceiling. This mask is within its bounds on precision, and an editor who looks for the smallest word would try 4 bits.
- Seen: FAIL after 125 seconds. It takes 42 at 6 bits and 10 at 8 bits, and passes at once at 12.
- The next mask takes 82 seconds at 4 bits, even with `--max-taps 40`, and 9 at 8 bits:

      rate 48000
      band low   250   7000  none    -60
      band pass  10750 13000 -0.1    0.1
      band shelf 16000 18000 -43     -40
      band top   19750 24000 -20:-10 10:20

### For the owner to decide
These aren't counted as bugs, but could hurt a user. The rate is 48000 unless it's given.

- **`--unity` limits a stopband's depth, and nothing says so.** Integers that add up to 2^k have at least 2^-k of gain at a third of the rate. So the ticket's mask with a -100 dB stopband passes at 16 bits without the option, and fails with it, at -96.3 dB. The advice to raise `--bits` is right, and 17 pass.
- **With `--unity`, a slope from 0 Hz with a close limit can be out of reach,** since every filter is level there. `0 6000 -0.5:-6.5 0.001:-5.5` with `11000 24000 none -40` takes 17 taps without the option, and fails at 255 with it. The advice is only to raise `--max-taps`.
- **A shorter filter can be missed at 12 and 16 bits too,** and not just in shorter words. With `--unity --bits 12`, the bands `0 5700 -2.7527 0.0446`, `5800 8500 -14.7047 -2.9609`, `8600 11800 none -15.406`, `11900 13600 none -55.9747` and `15100 23400 none -51.3954` take 27 taps. These 18 meet them at 2^-12: `14 12 -25 -98 -129 3 349 800 1122`, and their mirror. About 1 in 500 masks drawn closely around a known filter took more taps than it.
- **A limit of 0 dB that starts a hair above 0 Hz can cost many taps.** With `--unity --bits 24`, `0.000001 8000 -0.2 0` with the ticket's stopband takes 163. From 0.001 Hz it takes 34.
- **Many bands make a FAIL slow.** The ticket's mask, cut into 833 bands, takes a minute to fail at 8 bits.
- **A lone carriage return doesn't end a comment.** In a file with mixed line ends, the band after it is dropped, and the rest can pass.
- **The hold and the single polarity cost taps,** as NOTES.md has settled: 83 against 36 in README.md's example of the hold. With `--unity`, `11800 12200 -1 1` and `7900 8100 none -30` take 7, though `1 -1 1` meets them. I couldn't get a null to hide between the grid's points.
