# Notes

## Open questions
- Do two bands that only share an edge overlap? Here they do. A filter's gain can't jump, so a passband and a stopband that meet at one frequency are refused.
- Is a lowest gain that equals a highest gain a contradiction? Here it's refused too, since it leaves no room for ripple or rounding. So a mask can't ask for exactly 0 dB at 0 Hz, only for a narrow range around it.
- May the gain do anything where no band applies? Those frequencies aren't judged, but the design holds them to 6 dB above the mask's highest limit. That can cost taps.
- May two passbands have opposite polarity? Here they don't, though that could shorten a notch filter.

## Rules that must always hold
1. The published coefficients read the same forward and backward.
2. Every published coefficient is an integer that fits the word size that I chose.
3. PASS means that the published integers meet every band at every frequency of the dense grid, and FAIL means that they don't.
4. A band's margin is its worst on that grid. The report never shows more room than there is.
5. A mask whose bands contradict each other is refused before any design is tried, and bands that agree are never called contradictory.
6. The unrounded design has the least worst ripple that its length allows, or uses under 0.1% of the mask's room.

## Other rules
- A limit is from -200 to 200 dB, and a sample rate is at least 1e-300 Hz. Like the 53-bit word, these come from double precision.
- The scale is the finest power of two at which the rounded design fits the word.
- A length counts as fitting before rounding only if the crests between the design's own points fit too. They may take a tenth of the room that's left for rounding.
- Odd and even lengths are both tried. Zeros at the filter's ends are dropped.
- If a ceiling is over 6 dB above the mask's highest floor, each length is also designed with such ceilings lowered to that. The verdict is always on the mask as written.
- On FAIL, the attempt with the least ripple is printed, and standard error says which option to raise.
- A printed margin is rounded down to 0.0001 dB.
- Up to three tightest frequencies are listed for each band, each from a different ripple. Two dips with under 0.000001 dB of rise between them count as one.
- A tightest frequency is printed to six digits of the sample rate, or in full if that would put it outside its band.
- The gain at an exact null prints as -Infinity, or as rounding noise some 300 dB below the passband.
