# Notes

## Open questions about the spec
- **Where does an unrotated rhythm start?** The spec doesn't say, and drum machines disagree. Here it starts on a hit, and each later hit is on its exact time or the first step after it. So 5 in 8 is `x.x.xx.x`, and the cinquillo `x.xx.xx.` is that with a rotation of 6.
- **What is a clash between voices of different lengths?** Here the voices start together and repeat until they line up again, and each pair of voices that hits on one step of that time is one clash.
- **Is a further voice even in time, or over the gaps?** Here it's even over the free steps, as accents are over the hits. It can't always be even in time, since the steps that it would need may be taken. But it's sometimes uneven where it needn't be: 6 hits around `x.......` are `.x.xxxxx`, though the basic rhythm `.xxx.xxx` fits. Preferring a basic rhythm would change such voices, and what their rotation means.
- **Should `rhythm.pattern()` refuse a very long cycle?** The spec gives no limit, so there's none, and `Rhythm(1, Int.max_value()).pattern()` stops the program for lack of memory. It could fail above a limit that the caller may change, and then every caller would have that failure to handle.
- **Should voices get rotations even if they practically never line up?** Here they're refused once their shared cycle is too long for an Int, as it is for eight lights of 1,000 to 1,007 steps. Comparing them exactly would take slower, unbounded numbers, and rounding could break rule 5.
- **How long can rotated voices be, and how many?** The spec gives no sizes. Here every rotation that could differ is counted exactly, so two unlike voices of 100,000 steps can take ten seconds, and twice the length takes four times as long. So does twice the number of voices. Much larger ones would need a fast convolution, or a search that may miss the best rotation.

## Rules that must always hold
1. A cycle has exactly the number of hits that I asked for.
2. Any two equally long stretches of a basic rhythm differ by at most one hit, wherever they start.
3. An accent is always on a hit, and a nested accent is always on an accent.
4. Interlocking voices never share a step.
5. A suggested rotation never clashes more than the original.
6. The next hit is a hit, and none is skipped on the way to it, however distant the step.
7. If my pattern is called even, its counts and rotation rebuild it exactly. If it's called uneven, I'm shown two equally long stretches that differ by two hits or more.

## Other rules
- A cycle may have no hits, but it needs at least one step.
- A space in a pattern's text is refused, since some people mean a rest by it and others don't.
- If the next hit or a count of clashes is too large for an Int, the call fails.
- The stretches shown for an uneven pattern are the first fullest and the first emptiest of their length, and may wrap round the end of the cycle.
- Two rhythms are equal if their counts and rotations are. To ask whether they sound the same, compare their patterns.
