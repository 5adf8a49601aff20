# Notes

## Open questions about the spec
None.

## Rules that must always hold
1. A cycle has exactly the number of hits that I asked for.
2. Any two equally long stretches of a basic rhythm differ by at most one hit, wherever they start.
3. An accent is always on a hit, and a nested accent is always on an accent.
4. Interlocking voices never share a step.
5. A suggested rotation never clashes more than the original.
6. The next hit is a hit, and none is skipped on the way to it, however distant the step.
7. If my pattern is called even, its counts and rotation rebuild it exactly. If it's called uneven, I'm shown two equally long stretches that differ by two hits or more.
8. A placed voice has exactly the hits that I asked for, and however long it plays, none is on or within the clearance of another voice's hit.
9. If any rotation of the basic rhythm fits on the free steps, the placed voice is a basic rhythm.
10. No other choice of free steps drifts less than the placed voice.
11. A voice that I get for a landing step has a hit on that step.
12. Without a landing step, every answer is as it was before there were landing steps.
13. However long a voice is, a request is refused, and never stops my program, if its hits are negative or more than its free steps, or if it has a landing step that isn't free, or a landing step and no hits. That holds at least where the other voices, with any placed earlier, line up within a million steps.

## Other rules
- An unrotated rhythm starts on a hit, and each later hit is on its exact time or the first step after it. So 5 in 8 is `x.x.xx.x`, and the cinquillo `x.xx.xx.` is that with a rotation of 6.
- Voices start together and repeat until they line up again. Each pair of voices that hits on one step of that time is one clash.
- Where voices come in a few lengths, counting the clashes of twice as many takes about twice as long. Thousands of voices of a day's 86,400 steps take a few seconds at most.
- A fitted voice is even over the gaps, even where a basic rhythm would fit. 6 hits around `x.......` are `.x.xxxxx`.
- Writing out a rhythm has no limit on its length.
- Rotations are refused once the voices' shared cycle is too long for an Int. Otherwise every rotation that could differ is counted exactly, however long that takes.
- A cycle may have no hits, but it needs at least one step.
- A space in a pattern's text is refused, since some people mean a rest by it and others don't.
- If the next hit or a count of clashes is too large for an Int, the call fails.
- The stretches shown for an uneven pattern are the first fullest and the first emptiest of their length, and may wrap round the end of the cycle.
- Two rhythms are equal if their counts and rotations are. To ask whether they sound the same, compare their patterns.

## Placing
- A step of the new voice is free if, on every repeat, it's more than the clearance away from every hit of the other voices, before or after it, and across the ends of cycles. The clearance is 0 unless I give one. The others may clash among themselves, and the new voice's own hits may be side by side.
- With k hits in n steps, hit i's offset is its step minus i × n / k, and the drift is the largest offset minus the smallest. Without a landing step, of all choices of free steps, I get the least drift, then the least sum of squared distances from each hit to the next, round the cycle, then the earliest first hit, and then the latest second hit, the latest third and so on.
- Without a landing step, no hits give a silent voice, even if no step is free.
- Several voices are placed in turn, with one clearance, around the others and those placed before. An earlier voice never moves for a later one, and an empty list gives no voices.
- A negative clearance is refused first, even for an empty list. Then, voice by voice, fewer than one step is refused, and so are hits that are negative or more than the free steps. Without a landing step, nothing else is, not even a huge clearance or a shared cycle that's too long to count.
- Up to 256 steps, around a few voices as short, take under a second.
- These take a few seconds at most: a few dozen hits in 86,400 steps, around quiet hours; any hits in up to 604,800 steps, around a few voices no longer, if a basic rhythm fits; and the refusals in rule 13.

## Landing
- A landing step is any whole number, so in 16 steps, 20 and -12 both mean step 4. The voice's pattern still starts at step 0.
- Of the choices that drift least of all, I get one that has a hit on the landing step. Of those, it has the least sum of squares, and then, counted from the landing step round the cycle, the latest second hit, the latest third and so on.
- A landing step that would make the voice drift more is refused, even if it's free. One that only makes the squares larger is allowed.
- In a list, each voice has a landing step of its own, or none. An earlier voice doesn't keep a later one's landing step free.
- For each voice, placing's other refusals come first. Then it's refused if it has no hits, if its landing step isn't free, or if every choice with that hit drifts more than the least. All three have one reason, which gives the landing step as I wrote it.
- A program that places voices without landing steps needs no change, even if it takes a `Counts` apart or matches every `Problem`.
- Placing takes about as long with a landing step as without.
