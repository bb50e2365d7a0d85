# Notes

## Open questions
None.

## Rules that must always hold
1. The published coefficients read the same forward and backward.
2. Every published coefficient is an integer that fits the word size that I chose.
3. PASS means that the published integers meet every band at every frequency of the dense grid, and FAIL means that they don't.
4. A band's margin is its worst on that grid. The report never shows more room than there is.
5. A mask whose bands contradict each other is refused before any design is tried, and bands that agree are never called contradictory. They contradict if a lowest gain touches or crosses a highest gain anywhere: in one band, on an edge that two bands share, or between grid frequencies. Two flat limits agree if they have any room at all. Where either slopes, 1e-9 dB of room everywhere is enough, and under 5e-10 dB counts as none.
6. The unrounded design has the least worst ripple that its length allows, or uses under 0.1% of the mask's room, within the bounds that README.md gives under "The least ripple". With `--unity`, it's the least among filters that add up to one.
7. Setting `--max-taps` to the length of the filter that the default limit passed with, or anything from there to 255, gives that filter again. This outranks a quick FAIL, and covers only a filter that the default limit passes with.
8. No printed filter, passing or failing, is longer than `--max-taps`.
9. A slope is exactly my two numbers at its band's edges, and never goes beyond them in between.
10. With `--unity`, the coefficients of every printed filter, passing or failing, add up to exactly one at the printed scale.
11. Every band that I write is judged, whether my lines end in a line feed, a carriage return or both.
12. A mask that isn't refused never ends in a panic, whatever `--max-taps` is.
13. No printed filter is all zeros.
14. A PASS is never more than 0.1 dB over the hold without saying so.

## Other rules
- A sample rate is at least 1e-300 Hz. Like the 53-bit word and the range of a limit, this comes from double precision. Limits are compared at the frequencies that it can hold, which could only hide a clash below 1e-315 Hz.
- If several pairs of limits clash, the refusal names the first band in the file whose lowest gain does, and the first band that it clashes with. Where a slope clashes equally all along, it names one end of the overlap. Every other refusal comes before that of `--unity`.
- All passbands have one polarity, though opposite ones could shorten a notch filter. With `--unity`, 0 Hz has that polarity too.
- A length counts as fitting before rounding only if the crests between the design's own points fit too. They may take a tenth of the room that's left for rounding.
- Odd and even lengths are both tried. Zeros at the filter's ends are dropped.
- If a ceiling is over 6 dB above the mask's highest floor, each length is also designed with such ceilings lowered to that. With `--unity`, 0 dB counts as a floor. A sloping floor counts by its higher end, and a sloping ceiling is lowered only where it's over. The verdict is always on the mask as written.
- The scale is the finest power of two at which the rounded design fits the word. With `--unity` it's never coarser than 2^0, or 2^-1 at an even length, since no integers would add up to one. So a mask with more gain than the word can hold at that scale fails, and the advice is to raise `--bits`.
- Where rule 7 doesn't apply, a run goes by its own attempts, up to `--max-taps`. So it can pass with a shorter filter than the default's, or fail with another filter.
- On FAIL, the attempt within `--max-taps` that has the least ripple is printed. If that's all zeros, a design of odd length is printed instead, with each tap rounded to the nearest integer. It's about half as long again, as far as `--max-taps` allows. If that's all zeros too, it's a single tap of 0 dB.
- The warning takes the hold as exactly 6 dB above the mask's highest limit, though the design allows twice the amplitude, which is 6.02 dB. Each stretch between bands has the even grid that a band of its width would. Gains within 1e-10 dB of each other tie.
- A printed margin is rounded down to 0.0001 dB.
- Up to three tightest frequencies are listed for each band, each from a different ripple. Two dips with under 0.000001 dB of rise between them count as one.
- A tightest frequency, and the one in a warning or in a refusal for a slope, is printed to six digits of the sample rate. It's printed in full if rounding would put it outside its band, its gap or the two bands' overlap. A refusal's two limits are those at the frequency before it's rounded.
- The gain at an exact null prints as -Infinity, or as rounding noise some 300 dB below the passband.
