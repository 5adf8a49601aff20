# Notes

## Open questions about the spec
- **Where does an unrotated rhythm start?** The spec doesn't say, and drum machines disagree. Here it starts on a hit, and each later hit is on its exact time or the first step after it. So 5 in 8 is `x.x.xx.x`, and the cinquillo `x.xx.xx.` is that with a rotation of 6.
- **What is a clash between voices of different lengths?** Here the voices start together and repeat until they line up again, and each pair of voices that hits on one step of that time is one clash.
- **Is a further voice even in time, or over the gaps?** Here it's even over the free steps, as accents are over the hits. It can't always be even in time, since the steps that it would need may be taken.

## Rules that must always hold
1. A cycle has exactly the number of hits that I asked for.
2. Any two equally long stretches of a basic rhythm differ by at most one hit, wherever they start.
3. An accent is always on a hit, and a nested accent is always on an accent.
4. Interlocking voices never share a step.
5. A suggested rotation never clashes more than the original.
6. The next hit is a hit, and none is skipped on the way to it, however distant the step.
7. If my pattern is called even, its counts and rotation rebuild it exactly. If it's called uneven, I'm shown two equally long stretches that differ by two hits or more.
