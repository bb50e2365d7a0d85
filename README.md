# maskfit

Shows that a frequency mask can be met, by finding a short symmetric FIR filter with integer coefficients that meets it. It minimizes the worst ripple by Remez exchange, searches for nearby integers, and lengthens the filter until those integers fit.

## Use

`stet build` writes the program to tmp/main. Write a mask with the sample rate and a line for each band, in hertz and decibels. This is masks/lowpass.mask:

    rate 48000

    #    name  from   to     lowest  highest
    band pass  0      8000   -0.1    0.1
    band stop  12000  24000  none    -60

A limit is from -200 to 200 dB. Bands include their edges, and may overlap, as in masks/voice.mask. A name is one word, and `#` starts a comment. A line feed, a carriage return, or the two in that order each end one line and any comment on it, and nothing else does.

    $ tmp/main masks/lowpass.mask --bits 12
    PASS: the mask is met by 34 taps of 12 bits

    Margins (Hz, dB)
    band   from     to  lowest  highest  margin
    pass      0   8000    -0.1      0.1  0.0011  ok
    stop  12000  24000    none      -60  0.0280  ok

    Tightest frequencies (Hz, dB)
    band  frequency      gain  margin
    pass     7531.4    0.0988  0.0011
    pass        0.0   -0.0852  0.0147
    pass     4945.6    0.0836  0.0163
    stop    12292.3  -60.0280  0.0280
    stop    19147.1  -60.0317  0.0316
    stop    13097.4  -60.7059  0.7058

    Coefficients (multiply each by 2^-12)
       5     2  -15  -28    -5    41   40  -36
     -93   -13  140  128  -135  -335  -23  807
    1548  1548  807  -23  -335  -135  128  140
     -13   -93  -36   40    41    -5  -28  -15
       2     5

A margin is the distance to the band's nearer limit, and is negative outside it. Read the coefficients row by row. Each band is judged on an even grid, of 256 × taps × its width ÷ the rate steps, rounded up, and at least 1,024.

- `--bits N` is the two's complement word size, from 2 to 53. The default is 16.
- `--max-taps N` is the longest filter to print. The default is 255.
- `--unity` makes the gain at 0 Hz exactly 0 dB.
- `-` in place of a file reads the mask from standard input.

It exits with 0 for PASS, 1 for FAIL, 2 if the mask or an option is refused, and 3 if the output couldn't be written.

### Slopes

Either limit may be `A:B`, which is A dB at the band's lower edge, B dB at its upper edge, and a straight line in dB between them. `A:B:log` is straight against the logarithm of frequency. A band's two limits may take different forms. masks/skirt.mask has three slopes, and takes 34 taps at 24 bits. This is a smaller example:

    rate 48000
    band pass 0    2000  -0.25            0.25
    band tilt 8000 20000 -2.25:-10.75:log 0.25:-8.25:log

At 5 bits, its report has these tables:

    Margins (Hz, dB)
    band  from     to            lowest         highest  margin
    pass     0   2000             -0.25            0.25  0.1382  ok
    tilt  8000  20000  -2.25:-10.75:log  0.25:-8.25:log  0.2993  ok

    Tightest frequencies (Hz, dB)
    band  frequency      gain     limit  margin
    pass     2000.0   -0.1117   -0.2500  0.1382
    tilt    20000.0  -10.4506  -10.7500  0.2993
    tilt     8000.0   -1.8035   -2.2500  0.4464
    tilt    12808.6   -4.6512   -4.1162  0.5349

- A mask with any slope gets the column `limit`. It's the nearer limit at that frequency, or the highest on a tie.
- Each frequency is judged against the limits there. A band with a `log` slope is judged on its even grid, and also on 1,024 steps of equal ratio.
- Each end is from -200 to 200. A slope needs a band whose edges differ, and `log` needs one that starts above 0 Hz. In such a band, `A:A` and `A:A:log` are the flat limit `A`.
- A lowest gain that touches or crosses a highest gain anywhere is refused. If either slopes, the message gives the frequency where they clash worst, and room of under 1e-9 dB may count as none.

### A steady level

The first example's coefficients add up to 4056, and not 4096, so a flat gray picture would lose 1% of its brightness. With `--unity`, coefficients that are multiplied by 2^-k add up to exactly 2^k. That's so on FAIL too, and whether or not a band covers 0 Hz. The report has the same form, and here ends with:

    $ tmp/main masks/lowpass.mask --bits 12 --unity
    ...
    Coefficients (multiply each by 2^-12)
       5     1  -16  -26     0    44   38  -40
     -92    -7  143  124  -139  -330  -12  812
    1543  1543  812  -12  -330  -139  124  143
      -7   -92  -40   38    44     0  -26  -16
       1     5

This mask takes 33 or 34 taps in every word from 12 to 53 bits. One that wants a very different gain near 0 Hz takes more than it does without the option.

Each band that covers 0 Hz must have its highest gain there above 0 dB, and any lowest gain below 0 dB. A limit of exactly 0 dB leaves no room. Otherwise it exits with 2, and names the first such band:

    maskfit: --unity needs room around 0 dB at 0 Hz, and band cap leaves none

The next three sections hold for slopes and for `--unity` too.

### The length limit

If a run at the default limit passes with N taps, the same mask and word size pass at every `--max-taps` from N to 255, with the same report. The promise stops at 255: a higher limit can give another filter, and one that's only found under a higher limit may not be found at its own length. It says nothing of a limit under N, or of a mask that the default fails. The integer search isn't exhaustive, so a shorter filter may exist, and FAIL doesn't show that the mask is impossible.

To keep the promise, a lower limit makes the default's search too, and can take as long. It skips that if it can show that no real coefficients within the limit meet the bands. It can't show that if only the hold keeps the mask from fitting, and may not if the mask is beyond double precision.

A fit of 150 taps takes under a second, and one of 1,000 about a minute. If the word is too small, trying every length up to 255 takes about ten seconds. A mask with a ceiling over 6 dB above all its floors is designed twice at each length, which can double the time.

Above 255 taps there's no such promise. If the word is too small, every length is still tried, and each doubling of `--max-taps` takes about 16 times as long: half a minute or more at 512, and many minutes at 1,000. Memory grows with the square of the length, and a design of 2,000 taps needs a gigabyte or more.

### Where no band applies

The gain there doesn't decide the verdict, but the design holds it to 6 dB above the mask's highest limit, counting a slope's higher end, and with `--unity`, 0 dB. That can double the taps. At 24 bits this mask takes 83 without its last line, and 36 with it, since one band over all frequencies lifts the hold to its own ceiling:

    rate 2
    band pass 0.3   0.32  -1    1
    band stop 0.34  0.36  none  -40
    band all  0     1     none  60

Rounding can take a filter over the hold, and it still passes if it meets the bands. If it's more than 0.1 dB over, one line on standard error gives the highest such gain, on a grid as dense as a band's, and the lower frequency on a tie. The report and the exit code are those of any pass, and a FAIL gets no warning.

    maskfit: warning: the gain is 9.5 dB at 24000.0 Hz, where no band applies. The hold is 7.0 dB.

### The least ripple

Before rounding, a design has the least worst ripple that its length allows, or uses under 0.1% of the mask's room. That holds up to 255 taps if the mask's limits are under 160 dB apart, and below 200 taps if they're up to 180 dB apart, as long as no band's own limits are within 1e-8 dB of each other. With `--unity`, it's the least among filters that add up to one, 0 dB counts as a limit, and it has to be 1e-14 dB or more from a band's limits at 0 Hz. These bounds were measured on random masks. Beyond them, double precision can mislead the exchange. The mask is still tried, and the verdict is true of the computed gain, but the run can be slow, the filter longer than it need be, and the advice on FAIL wrong.

## What's proved

The proofs start from the mask as it was read, and stop before the verdict is turned into text. Reading the mask and printing the report are only tested, and so are the formulas for a gain and for a slope. So "gain" and "limit" below mean the values that the program computes. The proofs cover every run that finishes, and don't rule out a panic in the numerical code.

The filter, whether it passes or fails:

- It's exactly symmetric and no longer than `--max-taps`, and every coefficient fits `--bits`.
- With `--unity`, its coefficients add up to exactly one at its scale. So its gain at 0 Hz is taken as 0 dB, and not computed.
- If it fails, it isn't all zeros. That zeros never pass is only tested.

The verdict:

- The filter passes just when its gain is within every band's limits, at every frequency of that band's grid. Nothing is proved of the gain between those frequencies.
- Each band has a row, in order. The row is ok just when the filter meets that band, and its margin is the band's worst on the grid.
- Each band lists one to three tightest frequencies. They're on the grid, with the gain and margin there. The first is the band's worst, unless its margin is NaN.
- A slope is exactly its two numbers at its band's edges, and never goes beyond them.
- A band's grid runs from one edge to the other, and never leaves the band. No step is wider than 1/1024 of the band, or than rate ÷ (256 × taps). The steps are proved at rates from 1e-20 to 1e20 Hz, give or take 1e-13 of the rate.
- A `log` slope adds 1,025 frequencies within the band. That they're in equal ratio, and in order, is only tested.

Refusals:

- A mask is refused if a lowest gain reaches a highest gain anywhere. Where either slopes, that's proved only at the two ends of their overlap, and tested in between.
- Bands that agree are accepted, as long as they end by half the sample rate and one has a lowest gain. Where either limit slopes, agreeing means keeping 1e-9 dB of room.
- `--unity` refuses an otherwise good mask just when a band leaves no room around 0 dB at 0 Hz. That the first such band is named is only tested.

The search:

- Once it finds a length that fits before rounding, it skips no length from there, and fails only after trying `--max-taps`. That it starts at the right length and finds good integers is only tested.
- It never passes over integers that it found, if they're short enough and both the verdict and the design's own measure of ripple accept them.
- With `--max-taps` below 255, it also searches up to 255, unless it has ruled out a fit. If that search passes with a filter that's short enough, that's the answer. That it's the same search as the default's, and that a fit is rightly ruled out, are only tested.

The command:

- It designs for the mask and options that it read, and reports that design. No design is tried for a refused mask.
- Apart from `--help`, it exits with 0 only for a pass, with 1 only for a failure, and with 2 just when no design was tried.
- A pass comes with a message just when its gain is more than 0.1 dB over the hold, somewhere on the grid of a gap. The gaps take in every frequency that no band does. That the hold starts from the highest limit, that the gaps take in nothing else, and what the message says are only tested.

## What's only tested

- The gain's formula, in double precision. Nothing is claimed between grid points, where a null can hide from a very low floor.
- A slope's formula, and finding where two limits clash worst. Random pairs of every form are moved until they cross, touch or keep 1e-9 dB, as measured by a separate search.
- That the even grid's steps are all equal, and their width at more extreme rates.
- That the exchange reaches the least ripple, by the alternation theorem on random masks, with stopbands down to -200 dB and up to 70 taps, and on sloped masks and with `--unity` up to 40 taps.
- That a length which fits before rounding passes in a 53-bit word, on random masks with a tight ceiling over all their bands, on sloped ones, and with `--unity`.
- That a lower limit gives the default's pass, and otherwise what its own search finds, on random flat and sloped masks in short words, with `--unity` too, and on a few extreme ones. Ruling out a fit assumes that the gain keeps one sign in all bands that have a floor, and with `--unity` at 0 Hz, as the design does.
- That the search for integers is never worse than plain rounding, without `--unity`.
- That masks get the answers that they got before `--unity`, on the fixed reports in the tests.
- That no run panics, on sharp masks of up to 2,000 taps, and on random sharp and extreme ones.
- That too small a word fails in about 20 seconds at most, on a few fixed masks and on random ones in words of 2 to 8 bits.
- That the filter is short. At 24 bits it has exactly the least possible length on random Dolph-Chebyshev masks. At 12 bits or more, a random mask that's drawn around a known filter is met by one that's no longer, even after its limits are loosened, or with slopes across its transitions. With `--unity`, the same is tested on Dolph-Chebyshev masks and around known lowpass filters. In shorter words only fixed masks are tested. On other masks a known filter can be missed, even at 16 bits.
- Reading the mask, with any mix of line ends, choosing the second and third tightest frequencies, and printing. test/recheck.py judges the printed integers again by a separate calculation, and holds every printed margin, gain, limit and frequency to its last place. It works out each warning too.

The scripts in slow/ have the longest of these tests, and `stet test` doesn't run them. After `stet build`, run each as `PROGRAM=tmp/main slow/NAME.py`.
