# Reviews

## 2027-01-09, at e273b96

Tried: several thousand random masks, flat and sloped, with and without `--unity`, in words of 2 to 53 bits; masks drawn around known filters; limits a hair from 0 dB; `--max-taps` at and under a pass; masks of 800 bands; odd text, links, pipes and a full disk. A separate calculation found no wrong verdict, sum, symmetry or word size. No run panicked, and the promise on `--max-taps` held. The ticket's mask takes 33 or 34 taps at 12 to 53 bits. Without `--unity`, 225 masks printed just what the build before it does.

### Bugs

**1. A filter that passes can be far over the 6 dB hold, with no warning.** With `--bits 6 --max-taps 4`:

    rate 48000
    band tilt 3500 4000 -6.1:-9.1 -5.9:-8.9

- Right: where no band applies, the gain stays within 6 dB of the highest limit, so about 0.1 dB at most here. README.md and NOTES.md give the hold with no exception, and the ticket relies on it. A run that goes over should at least say so.
- Seen: PASS, exit 0, and `19 -11 -11 19` at 2^-4. That has 9.8 dB of gain at 15150 Hz, which is 15.7 dB over the highest limit. With `--max-taps 5` the same mask fails, and says that none fits before rounding.
- With `--unity --bits 5 --max-taps 5`, `band tilt 7000 11500 -4:-1 -2:1` passes with `2 -4 12 -4 2` at 2^-3. That's 9.5 dB at 24000 Hz, where the hold is 7 dB.
- Flat masks do it too, by under 1 dB in my trials. I saw it only in words of 8 bits or fewer, under a lowered `--max-taps`.

**2. A word that's too small can take two minutes to fail.** With `--bits 4`:

    rate 48000
    band lift 0.01  3000  -1:9:log 30:40:log
    band stop 9250  13000 none     -80:-77
    band tone 15250 15250 none     -120

- Right: FAIL in about 20 seconds at most. README.md gives about ten for a word that's too small, and twice that under a loose ceiling. This mask is within its bounds on precision, and an editor who looks for the smallest word would try 4 bits.
- Seen: FAIL after 125 seconds. It takes 42 at 6 bits and 10 at 8 bits, and passes at once at 12.
- The next mask takes 82 seconds at 4 bits, even with `--max-taps 40`, and 9 at 8 bits:

      rate 48000
      band low   250   7000  none    -60
      band pass  10750 13000 -0.1    0.1
      band shelf 16000 18000 -43     -40
      band top   19750 24000 -20:-10 10:20

### For the owner to decide
These aren't counted as bugs, but could hurt a user. The rate is 48000 unless it's given.

- **`--unity` limits a stopband's depth, and nothing says so.** Integers that add up to 2^k have at least 2^-k of gain at a third of the rate. So the ticket's mask with a -100 dB stopband passes at 16 bits without the option, and fails with it, at -96.3 dB. The advice to raise `--bits` is right, and 17 pass.
- **With `--unity`, a slope from 0 Hz with a close limit can be out of reach,** since every filter is level there. `0 6000 -0.5:-6.5 0.001:-5.5` with `11000 24000 none -40` takes 17 taps without the option, and fails at 255 with it. The advice is only to raise `--max-taps`.
- **A shorter filter can be missed at 12 and 16 bits too,** and not just in shorter words. With `--unity --bits 12`, the bands `0 5700 -2.7527 0.0446`, `5800 8500 -14.7047 -2.9609`, `8600 11800 none -15.406`, `11900 13600 none -55.9747` and `15100 23400 none -51.3954` take 27 taps. These 18 meet them at 2^-12: `14 12 -25 -98 -129 3 349 800 1122`, and their mirror. About 1 in 500 masks drawn closely around a known filter took more taps than it.
- **A limit of 0 dB that starts a hair above 0 Hz can cost many taps.** With `--unity --bits 24`, `0.000001 8000 -0.2 0` with the ticket's stopband takes 163. From 0.001 Hz it takes 34.
- **Many bands make a FAIL slow.** The ticket's mask, cut into 833 bands, takes a minute to fail at 8 bits.
- **A lone carriage return doesn't end a comment.** In a file with mixed line ends, the band after it is dropped, and the rest can pass.
- **The hold and the single polarity cost taps,** as NOTES.md has settled: 83 against 36 in README.md's example of the hold. With `--unity`, `11800 12200 -1 1` and `7900 8100 none -30` take 7, though `1 -1 1` meets them. I couldn't get a null to hide between the grid's points.

## 2027-01-09, second review, at eb61938

The code is as it was in the review above, so its two bugs stand. I looked where it didn't.

Tried: `--max-taps` from 256 to 4096, on about 1,000 masks; 24,000 masks of overlapping bands, drawn around known filters at other rates and gains; 13,000 extreme masks; 3,000 pairs of slopes that cross or nearly touch, against a 60-digit calculation; the printed tables of 7,700 runs; the same mask reordered, repeated, loosened, and in each of many words; and odd options. I found no wrong verdict, refusal or printed number. The masks around known filters never took more taps than those filters, at 32 and 53 bits. Nothing panicked at the default limit.

### Bugs

**3. A sharp mask can panic under a raised `--max-taps`, even where a filter exists.** With `--max-taps 2000`:

    rate 48000
    band pass 0    8000  -0.1 0.1
    band stop 8070 24000 none -60

- Right: a report, and exit 0 or 1. `--max-taps` has no upper bound, and at 255 and at 1500 the program itself says to raise it. At `--bits 24` it should pass: with the passband tightened to `-0.08 0.08`, the program finds 1,774 taps, and by a separate calculation those meet this mask too.
- Seen: after about 30 seconds, no report, exit 101, and `stopped: Panic at src/rounding.stet:117 "it's near the word's range"`. It's the same at 16, 24 and 53 bits, and with `--unity` at 24.
- With the stopband from 8030 Hz, it panics in 7 seconds at `--max-taps 1500`, where 1400 gives an ordinary FAIL.
- The lowest limit at which I saw it is 1000, a length that README.md gives a time for. This takes 3 seconds, with `--unity --max-taps 1000`, and should be a FAIL:

      rate 48000
      band pass 0    7500  -1   1
      band stop 7520 24000 none -80

**More on bug 1: it happens at the default `--max-taps` too.** With `--unity --bits 6` at rate 48000, the bands `0 3000 -0.05 0.05` and `11000 13000 none -80` pass with 48 taps. They peak at 6.84 dB, where the hold is 6.07 dB.

### For the owner to decide
These aren't counted as bugs, but could hurt a user. The rate is 48000.

- **A mask can fail where a stricter one passes, at 12 bits.** The bands `0 0 -0.05 0.05` and `17000 24000 -20.005 -19.995` fail at every length up to 255. Add `5666 11334 none -10`, and 11 taps pass. With `--unity`, the shelf `0 1250 -0.01 0.01` and `15750 24000 -3.01 -2.99` fails too, and passes with 69 taps once `8000 14250 none -30` is added. I saw it up to 14 bits, always with a band of ±0.02 dB or less. README.md says that FAIL doesn't show a mask to be impossible, but an editor would conclude that the word is too small.
- **A FAIL can print a filter of nothing but zeros.** At `--bits 8`, `0 6000 -3 3` and `8000 24000 none -80` give 47 zeros. The stopband is "ok" by `Infinity`, and the passband fails by `-Infinity`, though it's the stopband that the word is too small for. Silence does have the least ripple, but it points the editor to the wrong band.
- **If the word is too small, raising `--max-taps` is very slow,** and the advice on FAIL offers it. masks/lowpass.mask at `--bits 6` fails in 4 seconds at 255, 20 at 400 and 70 at 512, with 26 taps each time. At 1000 I stopped it after nine minutes, with nothing printed.
- **A tight slope that reaches 0 Hz or half the rate can be out of reach without `--unity` too,** since every filter is level or zero there. `0 1500 -0.05:-12.05 0.05:-11.95` with `6750 19500 none -30` fails at 255 taps of 24 bits, and the advice is only to raise `--max-taps`.
