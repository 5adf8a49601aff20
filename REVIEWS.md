# Reviews

## 2027-01-07, at 8a458fb
**I found no bug.** Three gaps that README.md or NOTES.md already names could hurt a user, and are listed below.

### What I tried
All of it went through an optimized caller that added the package with `stet add`.
- 60,600 calls against a separate Python model, with no difference in an answer or a refusal's text. They covered rhythms, next hits, accents, fitting, clashes, rotations, recognition, placing and landing, singly and in lists. The inputs had mixed lengths, runs that make many ties, impossible counts, and steps, rotations and clearances at the ends of an Int. Placing and landing went up to 64 steps.
- Known answers: 20 rhythms of 10,000 steps, placed and landed in just their own steps, all came back exactly.
- Time: README.md's figures are about right. The slowest of 8,000 calls at 256 steps took 0.006 s, and 10,000 steps took at most 0.7 s where a basic rhythm fits. Changing only the landing step kept the time within about 20% of placing's.
- Odd text (empty, a space, a tab, `|`, `•`, `o`) is refused, at the right step. README.md's example prints what it says, and the demo from before landing still builds and runs.

### For the owner to decide
1. **Placing takes minutes on a long cycle where no basic rhythm fits.** The ticket on placing sets no limit there, and README.md gives the formula, but its slowest such example takes 35 seconds.
   - A pump runs on 24 of a day's 86,400 seconds, but not in the first 8 hours, nor in the first minute of every ten. So the others are 28,800 hits and then 57,600 rests, and 60 hits and then 540 rests. `place_voice` took 160 s. Its drift and squares were right, but a plain Python script found those two numbers in 16 s.
   - 1,000 in 10,000, around a run of 5,000 and `x...`, hadn't finished when I stopped it after 9 minutes.
2. **A free landing step is often refused** (NOTES.md, question 1). Around the ticket's kick, `x.....x...x.....`, 2 in 16 can't land on the free steps 2, 8 and 14. 4 in 16 can't land on any even step, so not on the backbeat. That follows from rules 9 and 10, but someone who names a step may want the most even voice that has a hit there.
3. **A huge length stops the caller's program, even in a request that should be refused.** `place_voice(-1, Int.max_value(), [])` and `land_voice(0, 1_000_000_000_000_000, [], 1)` both end with "The program ran out of memory", where NOTES.md has them refused for their hits. Placing also runs out much sooner than `rhythm.pattern()`, which you chose to leave unlimited: 1 in 10,000,000 took 480 MB.

The other named gaps are as described, and look harmless:
- Around that kick, a list of 2 in 16 and then 1 in 16 landing on 1 is refused, and fits the other way round.
- 4 in 16 around `xxxxxx..........`, landing on 7, has two hits side by side (NOTES.md, question 2).
- `suggest_rotations` leaves one clash among `x.......`, `x.....x....x....` and `x..x.x.x..x.x.x.`, where rotations of 0, 1 and -1 leave none.
