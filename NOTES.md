# Notes

## Open questions
- Should a limit that nothing fits before rounding always fail quickly, even if that breaks rule 7? Here rule 7 wins. The run is quick if it can show that no real coefficients meet the bands, and otherwise it can take as long as the default's. That's when only the hold of 6 dB keeps it from fitting, or the mask is beyond double precision. At rate 2 and 2 bits, `0 0 none -19` with `0.0028 0.0028 1.8 2.8` fits at no length up to 240 under the hold, yet the default passes with 240 taps that go over it.
- Does rule 7 cover a filter that the default limit fails with? Here it doesn't. A run that fails prints the closest of its own attempts, which may be another filter.

## Rules that must always hold
1. The published coefficients read the same forward and backward.
2. Every published coefficient is an integer that fits the word size that I chose.
3. PASS means that the published integers meet every band at every frequency of the dense grid, and FAIL means that they don't.
4. A band's margin is its worst on that grid. The report never shows more room than there is.
5. A mask whose bands contradict each other is refused before any design is tried, and bands that agree are never called contradictory.
6. The unrounded design has the least worst ripple that its length allows, or uses under 0.1% of the mask's room. This holds up to 255 taps if the mask's limits are under 160 dB apart, and below 200 taps if they're up to 180 dB apart, as long as no band's own limits are within 1e-8 dB of each other.
7. Setting `--max-taps` to the length of the filter that the default limit passed with, or anything from there to 255, gives that filter again.
8. No printed filter, passing or failing, is longer than `--max-taps`.

## Other rules
- Bands that share an edge overlap, so a passband and a stopband that meet at one frequency are refused.
- A lowest gain that equals a highest gain is refused. So a mask can't ask for exactly 0 dB at 0 Hz, only for a narrow range around it.
- All passbands have one polarity, though opposite ones could shorten a notch filter.
- The verdict is on the grid alone, so a null between its points doesn't fail a band.
- Where no band applies, the gain isn't judged, and the design still holds it to 6 dB above the mask's highest limit.
- A mask beyond double precision is tried, not refused. Its verdict is true of the computed gain, but the advice on FAIL can be wrong.
- Where rule 7 doesn't apply, a run goes by its own attempts, up to `--max-taps`. So it can pass with a shorter filter than the default's.
- A limit is from -200 to 200 dB, and a sample rate is at least 1e-300 Hz. Like the 53-bit word, these come from double precision.
- The scale is the finest power of two at which the rounded design fits the word.
- A length counts as fitting before rounding only if the crests between the design's own points fit too. They may take a tenth of the room that's left for rounding.
- Odd and even lengths are both tried. Zeros at the filter's ends are dropped.
- If a ceiling is over 6 dB above the mask's highest floor, each length is also designed with such ceilings lowered to that. The verdict is always on the mask as written.
- On FAIL, the attempt within `--max-taps` that has the least ripple is printed, and standard error says which option to raise.
- A printed margin is rounded down to 0.0001 dB.
- Up to three tightest frequencies are listed for each band, each from a different ripple. Two dips with under 0.000001 dB of rise between them count as one.
- A tightest frequency is printed to six digits of the sample rate, or in full if that would put it outside its band.
- The gain at an exact null prints as -Infinity, or as rounding noise some 300 dB below the passband.
