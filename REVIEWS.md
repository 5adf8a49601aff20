# Reviews

## 2027-01-07, at 8a458fb
**I found no bug.** Three gaps that README.md or NOTES.md already names could hurt a user, and are listed below.

### What I tried
All of it went through an optimized caller that added the package with `stet add`.
- 60,600 calls against a separate Python model, with no difference in an answer or a refusal's text. They covered rhythms, next hits, accents, fitting, clashes, rotations, recognition, placing and landing, singly and in lists. The inputs had mixed lengths, runs that make many ties, impossible counts, and steps, rotations and clearances at the ends of an Int. Placing and landing went up to 64 steps.
- Known answers: 20 rhythms of 10,000 steps, placed and landed in just their own steps, all came back exactly.
- Time: README.md's figures are about right. The slowest of 8,000 calls at 256 steps took 0.006 s, and 10,000 steps took at most 0.7 s where a basic rhythm fits. Changing only the landing step kept the time within about 20% of placing's.
- Odd text (empty, a space, a tab, `|`, `•`, `o`) is refused, at the right step. README.md's example prints what it says, and the demo from before landing still builds and runs.

### For the owner to decide
1. **Placing takes minutes on a long cycle where no basic rhythm fits.** The ticket on placing sets no limit there, and README.md gives the formula, but its slowest such example takes 35 seconds.
   - A pump runs on 24 of a day's 86,400 seconds, but not in the first 8 hours, nor in the first minute of every ten. So the others are 28,800 hits and then 57,600 rests, and 60 hits and then 540 rests. `place_voice` took 160 s. Its drift and squares were right, but a plain Python script found those two numbers in 16 s.
   - 1,000 in 10,000, around a run of 5,000 and `x...`, hadn't finished when I stopped it after 9 minutes.
2. **A free landing step is often refused** (NOTES.md, question 1). Around the ticket's kick, `x.....x...x.....`, 2 in 16 can't land on the free steps 2, 8 and 14. 4 in 16 can't land on any even step, so not on the backbeat. That follows from rules 9 and 10, but someone who names a step may want the most even voice that has a hit there.
3. **A huge length stops the caller's program, even in a request that should be refused.** `place_voice(-1, Int.max_value(), [])` and `land_voice(0, 1_000_000_000_000_000, [], 1)` both end with "The program ran out of memory", where NOTES.md has them refused for their hits. Placing also runs out much sooner than `rhythm.pattern()`, which you chose to leave unlimited: 1 in 10,000,000 took 480 MB.

The other named gaps are as described, and look harmless:
- Around that kick, a list of 2 in 16 and then 1 in 16 landing on 1 is refused, and fits the other way round.
- 4 in 16 around `xxxxxx..........`, landing on 7, has two hits side by side (NOTES.md, question 2).
- `suggest_rotations` leaves one clash among `x.......`, `x.....x....x....` and `x..x.x.x..x.x.x.`, where rotations of 0, 1 and -1 leave none.

## 2027-01-07, at afcfe3c
**I found one bug, which is one of speed.** No answer was wrong. The three gaps above are still open.

### Bug: `count_clashes` takes minutes for many voices of one length
- **Input:** 1,000 pumps that each run on 24 of a day's 86,400 seconds, started a minute apart. That's `count_clashes` of `Rhythm(24, 86_400, 60 * i).pattern()`, for each i from 0 to 999.
- **Right answer:** 188,160, within seconds. A caller that walks through the shared cycle, asks each voice `is_hit`, and adds up the pairs on each step got that in 0.3 s, in the same optimized program.
- **What it did:** it gave 188,160 after **309 s**. Likewise, 10,000 lights of `Rhythm(16, 256, 60 * i)` gave 199,920,000 after **99 s**, where the walk took 0.02 s.
- **Why it counts:** it's minutes of work where seconds would do, on the duty cycles and lights that SPEC.md names. README.md says that each pair is compared, but its one figure is five seconds for 10,000 voices of 16 steps, and it doesn't say that the time also grows with their length. The ticket on placing accepts the cost of rotations, but no ticket accepts this one.

### What I tried
The last review checked answers and placing's times in one optimized build, so I looked elsewhere. Apart from the bug and the gaps below, all was as README.md says.
- Other builds: the 103 tests pass as JavaScript and as Wasm. A program that adds the package can prove its 200 claims, rely on them in claims of its own, and be released. Patterns work as constants, and both they and rhythms work in a Set.
- Before and after landing: 20,000 calls that place one voice or a list gave the same answers and refusals as at 9034888. So did the 7,979 lists among them through `land_voices`, with no landing steps.
- Landing in 72 to 256 steps: in 8,000 calls, moving the other voices and the landing step together just moved the voice, or gave the same refusal. That held with the others shuffled, doubled and written out several times.
- What's only tested: 3,000 landings with nothing in the way, of up to 1,500 steps, gave the rotated basic rhythm. 4,000 lists of accents or fitted voices were accepted, or refused for their first bad count, as they should be.
- Time and memory: groups of up to 1,000 voices, and recognizing, counting and rotating in 10,000,000 steps. On README.md's 1,000 hits around a run of 5,000, landing took up to about a quarter longer than placing. Memory didn't grow over a million rounds of landing, refusals, rotating and recognizing.

### For the owner to decide
1. **Placing can take minutes even with nothing in the way.** Around no voices, 43,200 in 86,400 took 30 s, and 60,480 in 604,800 (a tenth of a week's seconds) took over 6 minutes. The answer there is just the basic rhythm. README.md gives this cost, as the ticket on placing asks, but its warning of minutes is only for when no basic rhythm fits.
2. **Rotating a group takes minutes on a day of seconds.** 300 pumps of 24 in 86,400 took 147 s. Just six machines, each on for one run of 4 to 14 hours, took 66 s. You accepted this cost in the ticket on placing, so I don't count it as a bug.
3. **A program under `must not panic` can't be released if it recognizes, counts clashes, suggests rotations, places or lands.** The compiler says that those calls may panic, though README.md says that none does. I saw no panic, and `claim never panics` on the caller's own function is proved, but README.md doesn't mention that way round.
