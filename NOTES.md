# Notes

## Open questions
- Do two bands that only share an edge overlap? Here they do. A filter's gain can't jump, so a passband and a stopband that meet at one frequency are refused.
- Is a lowest gain that equals a highest gain a contradiction? Here it's refused too, since it leaves no room for ripple or rounding. So a mask can't ask for exactly 0 dB at 0 Hz, only for a narrow range around it.
- May the gain do anything where no band applies? Those frequencies aren't judged, but the design holds them to 6 dB above the mask's highest limit. That can cost many taps: at rate 2 and 24 bits, `0.3 0.32 -1 1` with `0.34 0.36 none -40` takes 83, and 36 once a band `0 1 none 60` lifts that limit.
- May two passbands have opposite polarity? Here they don't, though that can shorten a notch filter a lot. At rate 2, ±1 dB up to 0.48 and from 0.52, with -60 dB at 0.5, takes 93 taps where 55 would do.
- Should a PASS hold between the grid's points too? Here it needn't, and a floor far below its ceiling can be missed there. At rate 2 and 12 bits, `0 0.318 -3 3` with `0.473 0.775 -200 -80` passes, though the filter has a null in the second band.
- Should a mask that double precision can't resolve be refused? Here it's tried, and the verdict is true of the computed gain. But rule 6 can be broken, the advice on FAIL can be wrong, and the search is slower. That takes limits some 280 dB apart, or within 1e-8 dB of each other. Rule 6 can also be missed at 200 taps or more under a ceiling of -160 dB or less.

## Rules that must always hold
1. The published coefficients read the same forward and backward.
2. Every published coefficient is an integer that fits the word size that I chose.
3. PASS means that the published integers meet every band at every frequency of the dense grid, and FAIL means that they don't.
4. A band's margin is its worst on that grid. The report never shows more room than there is.
5. A mask whose bands contradict each other is refused before any design is tried, and bands that agree are never called contradictory.
6. The unrounded design has the least worst ripple that its length allows, or uses under 0.1% of the mask's room.
7. Setting `--max-taps` to the length of the filter that the default limit passed with, or anything from there to 255, gives that filter again.
8. No printed filter, passing or failing, is longer than `--max-taps`.

## Other rules
- A limit is from -200 to 200 dB, and a sample rate is at least 1e-300 Hz. Like the 53-bit word, these come from double precision.
- The scale is the finest power of two at which the rounded design fits the word.
- A length counts as fitting before rounding only if the crests between the design's own points fit too. They may take a tenth of the room that's left for rounding.
- Odd and even lengths are both tried. Zeros at the filter's ends are dropped.
- If a ceiling is over 6 dB above the mask's highest floor, each length is also designed with such ceilings lowered to that. The verdict is always on the mask as written.
- On FAIL, the attempt with the least ripple is printed, and standard error says which option to raise.
- A printed margin is rounded down to 0.0001 dB.
- Up to three tightest frequencies are listed for each band, each from a different ripple. Two dips with under 0.000001 dB of rise between them count as one.
- A tightest frequency is printed to six digits of the sample rate, or in full if that would put it outside its band.
- The gain at an exact null prints as -Infinity, or as rounding noise some 300 dB below the passband.
