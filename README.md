# maskfit

maskfit is for the editor of a signal standard who has to show that its frequency limits can be met. You give it a *mask*, which is the lowest and highest gain allowed in each band of frequencies. It looks for a short, symmetric FIR filter whose integer coefficients meet that mask, and prints them with the margin in every band.

It finds real coefficients with the least worst ripple by Remez exchange, searches for integers near them, and lengthens the filter until those integers fit.

## Designing a filter

Run `stet build`, which writes the program to tmp/main. Then write a mask, with the sample rate and a line for each band, in hertz and decibels. A stopband's lowest gain is `none`. This is masks/lowpass.mask:

    rate 48000

    #    name  from   to     lowest  highest
    band pass  0      8000   -0.1    0.1
    band stop  12000  24000  none    -60

This designs a filter for it in a word of 12 bits:

    $ tmp/main masks/lowpass.mask --bits 12
    PASS: the mask is met by 34 taps of 12 bits

    Margins (Hz, dB)
    band   from     to  lowest  highest  margin
    pass      0   8000    -0.1      0.1  0.0011  ok
    stop  12000  24000    none      -60  0.0280  ok

    Tightest frequencies (Hz, dB)
    band  frequency      gain  margin
    pass     7531.4    0.0988  0.0011
    pass        0.0   -0.0852  0.0147
    pass     4945.6    0.0836  0.0163
    stop    12292.3  -60.0280  0.0280
    stop    19147.1  -60.0317  0.0316
    stop    13097.4  -60.7059  0.7058

    Coefficients (multiply each by 2^-12)
       5     2  -15  -28    -5    41   40  -36
     -93   -13  140  128  -135  -335  -23  807
    1548  1548  807  -23  -335  -135  128  140
     -13   -93  -36   40    41    -5  -28  -15
       2     5

A margin is the distance from the gain to the band's nearer limit, and is negative outside the limits. The tightest frequencies are where the margin is least. Read the coefficients row by row, and count each one as a *tap*.

- `--bits N` sets the two's complement word size, from 2 to 53. The default is 16.
- `--max-taps N` sets the longest filter to print. The default is 255.
- `--unity` makes the gain at 0 Hz exactly 0 dB.
- `-` in place of a file reads the mask from standard input.

The program exits with 0 for PASS, 1 for FAIL, 2 if the mask or an option is refused, and 3 if the output couldn't be written. A mask whose bands contradict each other is refused before any design is tried, with a message that names both bands.

## After a FAIL

A FAIL means that the search found no filter, and not that none exists. The report shows the closest attempt, with `FAIL` beside each band that it misses, and a line on standard error says what to raise:

    $ tmp/main masks/lowpass.mask --bits 8 > /dev/null
    maskfit: found no fit up to length 255. Length 33 fits before rounding, so raise --bits, or else --max-taps.

- If a length fits before rounding, the word is too small, so raise `--bits` first. This mask passes at 11 bits. Raising `--max-taps` instead can be very slow.
- If none fits before rounding, the filter is too short, so raise `--max-taps`.
- If you can't raise either, loosen the bands that fail, or widen the gaps beside them. Some masks are hard for other reasons, which [Known limits](#known-limits) lists.

## What's proved, and what's only tested

These are proved, for every run that finishes:

- The filter is exactly symmetric, fits the word, and is no longer than `--max-taps`. With `--unity`, its coefficients add up to exactly one.
- The verdict is PASS just when the computed gain of those integers is within every band's limits, at every frequency of a dense grid. Each margin is the band's worst on that grid.
- A mask with flat limits that contradict each other is refused before any design is tried.

These are only tested:

- The mask is read correctly, and the report is printed correctly.
- The formulas for a gain and for a slope are right, and slopes that cross in the middle of their overlap are refused.
- The filter is short, and has the least ripple before rounding.
- A run ends without a panic.

Nothing is promised about the gain between the grid's frequencies. [The proofs in full](#the-proofs-in-full) and [The tests in full](#the-tests-in-full) say exactly what's covered.

## The fine print

### Masks and their grids

A limit is from -200 to 200 dB. Bands include their edges, and may overlap, as in masks/voice.mask. A lowest gain that touches or crosses a highest gain anywhere is refused. So a passband and a stopband can't share an edge, and it takes `--unity` to ask for exactly 0 dB at 0 Hz.

A name is one word, and `#` starts a comment. A line feed, a carriage return, or the two in that order each end one line and any comment on it, and nothing else does.

Each band is judged on an even grid. The number of its steps is 256 × taps × the band's width ÷ the rate, rounded up, and at least 1,024. The verdict is on that grid alone, so a null between its points doesn't fail a band.

### Slopes

Either limit may be `A:B`, which is A dB at the band's lower edge, B dB at its upper edge, and a straight line in dB between them. `A:B:log` is straight against the logarithm of frequency. A band's two limits may take different forms. masks/skirt.mask has three slopes, and takes 34 taps at 24 bits. This is a smaller example:

    rate 48000
    band pass 0    2000  -0.25            0.25
    band tilt 8000 20000 -2.25:-10.75:log 0.25:-8.25:log

At 5 bits, its report has these tables:

    Margins (Hz, dB)
    band  from     to            lowest         highest  margin
    pass     0   2000             -0.25            0.25  0.1382  ok
    tilt  8000  20000  -2.25:-10.75:log  0.25:-8.25:log  0.2993  ok

    Tightest frequencies (Hz, dB)
    band  frequency      gain     limit  margin
    pass     2000.0   -0.1117   -0.2500  0.1382
    tilt    20000.0  -10.4506  -10.7500  0.2993
    tilt     8000.0   -1.8035   -2.2500  0.4464
    tilt    12808.6   -4.6512   -4.1162  0.5349

- A mask with any slope gets the column `limit`. It's the nearer limit at that frequency, or the highest on a tie.
- Each frequency is judged against the limits there. A band with a `log` slope is judged on its even grid, and also on 1,024 steps of equal ratio.
- Each end is from -200 to 200. A slope needs a band whose edges differ, and `log` needs one that starts above 0 Hz. That goes for `A:A` and `A:A:log` too, which are otherwise the flat limit `A`, and don't count as slopes.
- If two limits clash and either slopes, the refusal gives the frequency where they clash worst. Room of under 1e-9 dB may count as none.

### A steady level

The first example's coefficients add up to 4056, and not 4096, so a flat gray picture would lose 1% of its brightness. With `--unity`, coefficients that are multiplied by 2^-k add up to exactly 2^k. That's so on FAIL too, and whether or not a band covers 0 Hz. The report has the same form, and here ends with:

    $ tmp/main masks/lowpass.mask --bits 12 --unity
    ...
    Coefficients (multiply each by 2^-12)
       5     1  -16  -26     0    44   38  -40
     -92    -7  143  124  -139  -330  -12  812
    1543  1543  812  -12  -330  -139  124  143
      -7   -92  -40   38    44     0  -26  -16
       1     5

This mask takes 33 or 34 taps in every word from 12 to 53 bits. One that wants a very different gain near 0 Hz takes more than it does without the option.

Each band that covers 0 Hz must have its highest gain there above 0 dB, and any lowest gain below 0 dB. A limit of exactly 0 dB leaves no room. Otherwise the program exits with 2, and names the first such band:

    maskfit: --unity needs room around 0 dB at 0 Hz, and band cap leaves none

### The length limit

If a run at the default limit passes with N taps, the same mask and word size pass at every `--max-taps` from N to 255, with the same report. That holds with slopes and with `--unity` too. The promise stops at 255: a higher limit can give another filter, and one that's only found under a higher limit may not be found at its own length. It says nothing of a limit under N, or of a mask that the default fails. The integer search isn't exhaustive, so a shorter filter may exist, and FAIL doesn't show that the mask is impossible.

To keep the promise, a lower limit makes the default's search too, and can take as long. It skips that if it can show that no real coefficients within the limit meet the bands. It can't show that if only [the hold](#where-no-band-applies) keeps the mask from fitting, and may not if the mask is beyond double precision.

### Where no band applies

The gain there doesn't decide the verdict, but the design keeps it under *the hold*, which is 6 dB above the mask's highest limit. A slope counts by its higher end, and with `--unity`, 0 dB counts as a limit. The hold can double the taps. At 24 bits this mask takes 83 without its last line, and 36 with it, since one band over all frequencies lifts the hold to its own ceiling:

    rate 2
    band pass 0.3   0.32  -1    1
    band stop 0.34  0.36  none  -40
    band all  0     1     none  60

Rounding can take a filter over the hold, and it still passes if it meets the bands. If it's more than 0.1 dB over, one line on standard error gives the highest such gain, on a grid as dense as a band's, and the lower frequency on a tie. The report and the exit code are those of any pass, and a FAIL gets no warning.

    maskfit: warning: the gain is 9.5 dB at 24000.0 Hz, where no band applies. The hold is 7.0 dB.

### Known limits

The masks here have a rate of 48000, and each band is given as its edges and its two limits.

- With `--unity`, the word limits a stopband's depth at a third of the rate, since integers that add up to 2^k have a gain of at least 2^-k there. With its stopband at -100 dB, masks/lowpass.mask passes at 16 bits without the option, and needs 17 with it.
- With `--unity`, a limit of 0 dB that starts a hair above 0 Hz can cost many taps. At 24 bits, `0.000001 8000 -0.2 0` with `12000 24000 none -60` takes 163 taps. From 0.001 Hz it takes 34.
- A tight slope that reaches 0 Hz or half the rate can be out of reach, since every filter is level or zero there. `0 1500 -0.05:-12.05 0.05:-11.95` with `6750 19500 none -30` fails at 255 taps of 24 bits, and the advice is only to raise `--max-taps`.
- A band that allows 0.02 dB or less each way can fail in a word of up to 14 bits, where a stricter mask passes. At 12 bits, `0 0 -0.05 0.05` with `17000 24000 -20.005 -19.995` fails, and 11 taps pass once `5666 11334 none -10` is added.
- Hundreds of bands make a FAIL slow. Cut into 833 bands, masks/lowpass.mask takes over ten times as long to fail at 8 bits.

### Time and memory

Times can differ threefold between machines. A lowpass of 150 taps takes well under a second. At 24 bits, one of 1,007 taps takes 6 to 20 seconds and 400 MB, and one of 1,726 takes 30 to 90 seconds and over a gigabyte. Memory grows with the square of the length.

If the word is too small, every length up to `--max-taps` is tried. At 255, that takes a few seconds for masks/lowpass.mask, and about five times as long for the slowest masks that are tested. Each doubling of `--max-taps` takes about 16 times as long, so 512 takes half a minute or more, and 1,000 takes many minutes. A long filter in a tight word is slow too: at 16 bits, the lowpass of 1,007 taps was still running after six minutes.

A mask with a ceiling over 6 dB above all its floors is designed twice at each length, which can double the time.

### The least ripple

Before rounding, a design has the least worst ripple that its length allows, or uses under 0.1% of the mask's room. That holds for flat and sloping limits, up to 255 taps if the mask's limits are under 160 dB apart, and below 200 taps if they're up to 180 dB apart, as long as no band's own limits are within 1e-8 dB of each other. With `--unity`, it's the least among filters that add up to one, 0 dB counts as a limit, and it has to be 1e-14 dB or more from a band's limits at 0 Hz. These bounds were measured on random masks. Beyond them, double precision can mislead the exchange. The mask is still tried, and the verdict is true of the computed gain, but the run can be slow, the filter longer than it need be, and the advice on FAIL wrong.

### The proofs in full

The proofs start from the mask as it was read, and stop before the verdict is turned into text. Reading the mask and printing the report are only tested, and so are the formulas for a gain and for a slope. So "gain" and "limit" below mean the values that the program computes. The proofs cover every run that finishes, and don't rule out a panic in the numerical code.

This is proved of the filter, whether it passes or fails:

- It's exactly symmetric and no longer than `--max-taps`, and every coefficient fits `--bits`.
- With `--unity`, its coefficients add up to exactly one at its scale. So its gain at 0 Hz is taken as 0 dB, and not computed.
- If it fails, it isn't all zeros. That zeros never pass is only tested.

This is proved of the verdict:

- The filter passes just when its gain is within every band's limits, at every frequency of that band's grid. Nothing is proved of the gain between those frequencies.
- Each band has a row, in order. The row is ok just when the filter meets that band, and its margin is the band's worst on the grid.
- Each band lists one to three tightest frequencies. They're on the grid, with the gain and margin there. The first is the band's worst, unless its margin is NaN.
- A slope is exactly its two numbers at its band's edges, and never goes beyond them.
- A band's grid runs from one edge to the other, and never leaves the band. No step is wider than 1/1024 of the band, or than rate ÷ (256 × taps). The steps are proved at rates from 1e-20 to 1e20 Hz, give or take 1e-13 of the rate.
- A `log` slope adds 1,025 frequencies within the band. That they're in equal ratio, and in order, is only tested.

This is proved of refusals:

- A mask is refused if a lowest gain reaches a highest gain anywhere. Where either slopes, that's proved only at the two ends of their overlap, and tested in between.
- Bands that agree are accepted, as long as they end by half the sample rate and one has a lowest gain. Where either limit slopes, agreeing means keeping 1e-9 dB of room.
- `--unity` refuses an otherwise good mask just when a band leaves no room around 0 dB at 0 Hz. That the first such band is named is only tested.

This is proved of the search:

- Once it finds a length that fits before rounding, it skips no length from there, and fails only after trying `--max-taps`. That it starts at the right length and finds good integers is only tested.
- It never passes over integers that it found, if they're short enough and both the verdict and the design's own measure of ripple accept them.
- With `--max-taps` below 255, it also searches up to 255, unless it has ruled out a fit. If that search passes with a filter that's short enough, that's the answer. That it's the same search as the default's, and that a fit is rightly ruled out, are only tested.

This is proved of the command:

- It designs for the mask and options that it read, and reports that design. No design is tried for a refused mask.
- Apart from `--help`, it exits with 0 only for a pass, with 1 only for a failure, and with 2 just when no design was tried.
- A pass comes with a message just when its gain is more than 0.1 dB over the hold, somewhere on the grid of a gap. The gaps take in every frequency that no band does. That the hold starts from the highest limit, that the gaps take in nothing else, and what the message says are only tested.

### The tests in full

- The gain's formula is tested in double precision. Nothing is claimed between grid points, where a null can hide from a very low floor.
- A slope's formula is tested, and so is finding where two limits clash worst. Random pairs of every form are moved until they cross, touch or keep 1e-9 dB, as measured by a separate search.
- The even grid's steps are tested to be equal, and fine enough at the rates that the proof leaves out.
- The alternation theorem checks that the exchange reaches the least ripple. That's done on random masks with stopbands down to -200 dB and up to 70 taps, and on sloped masks and with `--unity` up to 40 taps.
- A length that fits before rounding has to pass in a 53-bit word. That's tested on random masks with a tight ceiling over all their bands, on sloped ones, and with `--unity`.
- A lower limit has to give the default's pass, and otherwise what its own search finds. That's tested on random flat and sloped masks in short words, with `--unity` too, and on a few extreme ones. Ruling out a fit assumes that the gain keeps one sign in all bands that have a floor, and with `--unity` at 0 Hz, as the design does.
- Without `--unity`, the search for integers is tested to be no worse than plain rounding.
- Some fixed masks have to get their exact reports.
- No run may panic on a few sharp masks of up to 2,000 taps, or on random sharp and extreme ones.
- Too small a word has to fail within 25 seconds, on one fixed mask and on random ones in words of 2 to 8 bits. Three slow masks have to fail within 12 times what an ordinary one takes.
- At 24 bits, the filter has to have exactly the least possible length on random Dolph-Chebyshev masks. At 12 bits or more, a random mask that's drawn around a known filter has to be met by one that's no longer, even after its limits are loosened, or with slopes across its transitions. With `--unity`, the same is tested on Dolph-Chebyshev masks and around known lowpass filters. In shorter words only fixed masks are tested. On other masks a known filter can be missed, even at 16 bits.
- Tests cover reading the mask with any mix of line ends, choosing the second and third tightest frequencies, and printing. test/recheck.py judges the printed integers again by a separate calculation, and holds every printed margin, gain, limit and frequency to its last place. It works out each warning too.

The scripts in slow/ have the longest of these tests, and `stet test` doesn't run them. After `stet build`, run each as `PROGRAM=tmp/main slow/NAME.py`.
