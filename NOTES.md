# Notes

## Open questions about the spec
None.

## Rules that must always hold
1. A cycle, even a placed voice's, has exactly the number of hits that I asked for.
2. Any two equally long stretches of a basic rhythm differ by at most one hit, wherever they start.
3. An accent is always on a hit, and a nested accent is always on an accent.
4. Interlocking voices never share a step.
5. A suggested rotation never clashes more than the original.
6. The next hit is a hit, and none is skipped on the way to it, however distant the step.
7. If my pattern is called even, its counts and rotation rebuild it exactly. If it's called uneven, I'm shown two equally long stretches that differ by two hits or more.
8. However long a placed voice plays, none of its hits is on or within the clearance of another voice's hit.
9. No other choice of free steps drifts less than a placed voice, so it's a basic rhythm if any rotation of one fits.
10. A voice that I get for a landing step has a hit on that step.
11. However long a voice is, a request is refused, and never stops my program, if its hits are negative or more than its free steps, or if it has a landing step that isn't free, or a landing step and no hits. That holds at least where the other voices, with any placed earlier, line up within a million steps.

## Other rules
- A cycle may have no hits, but it needs at least one step. Without a landing step, placing no hits gives a silent voice, even if no step is free.
- A space in a pattern's text is refused, since some people mean a rest by it and others don't.
- Two rhythms are equal if their counts and rotations are. To ask whether they sound the same, compare their patterns.
- The stretches shown for an uneven pattern may wrap round the end of the cycle.
- The voices that I place around may clash among themselves, and a placed voice's own hits may be side by side.
- Placing an empty list gives no voices, though a negative clearance is still refused.
- Placing up to 256 steps, around a few voices as short, takes under a second.
- These take a few seconds at most:
  - counting the clashes of thousands of voices of a day's 86,400 steps;
  - placing a few dozen hits in 86,400 steps, around quiet hours;
  - placing any hits in up to 604,800 steps, around a few voices no longer, if a basic rhythm fits;
  - the refusals in rule 11.
