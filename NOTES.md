# Notes

## Open questions
- Do two bands that only share an edge overlap? Here they do. A filter's gain can't jump, so a passband and a stopband that meet at one frequency are refused.
- Is a lowest gain that equals a highest gain a contradiction? Here it's refused too, since it leaves no room for ripple or rounding. So a mask can't ask for exactly 0 dB at 0 Hz, only for a narrow range around it.

## Rules that must always hold
1. The published coefficients read the same forward and backward.
2. Every published coefficient is an integer that fits the word size that I chose.
3. PASS means that the published integers meet every band at every frequency of the dense grid, and FAIL means that they don't.
4. A band's margin is its worst on that grid. The report never shows more room than there is.
5. A mask whose bands contradict each other is refused before any design is tried, and bands that agree are never called contradictory.
6. The unrounded design has the least worst ripple that its length allows, or uses under 0.1% of the mask's room.
