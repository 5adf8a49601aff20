# evenbeats
Drum machines, blinking lights and duty cycles all need something like five hits spread over thirteen steps. This Stet package spreads them as evenly as whole steps allow. It can also accent the hits, add more rhythms that keep out of each other's way, and tell you whether a pattern is already even.

## Making a rhythm
Add the package to your program with `stet add PATH/TO/THIS/FOLDER me/evenbeats`. If you have no program yet, `stet new . tool empty` starts one. Then put this in src/main.stet, and run it with `stet run`.

```stet
import me/evenbeats { Rhythm }

fn main() {
  rhythm = Rhythm(5, 13)
  Console.print("{rhythm.pattern()}")
  if rhythm.next_hit(1_000) is some(step) { Console.print("The next hit is on step {step}.") }
}
```

It prints:

```text
x..x..x.x..x.
The next hit is on step 1001.
```

Each `x` is a *hit*, and each `.` is a *rest*. Those thirteen *steps* are one *cycle*. Steps count from 0, and the cycle repeats in both directions, so every Int is a step.

This most even spread is called a *basic rhythm*, or a Euclidean rhythm. If it has any hits, it starts on one. Each later hit is on the time that would space them exactly, or else on the first step after that. A *rotation* moves all the hits later round the cycle, or earlier if it's negative. So 5 in 8 is `x.x.xx.x`, and with a rotation of 6 it's `x.xx.xx.`.

A `Rhythm` holds just its `hits`, `steps` and `rotation`, so it can be as long as an Int allows. A `Pattern` has a cell for each step, so it can hold any cycle that fits in memory, whether that's even or not. A request that can't be met, such as 9 hits in 8 steps, fails with a `Problem` that says why.

## Playing several voices
A *voice* is a pattern that plays along with others, as one drum does in a kit. Voices start together and may have different lengths, and their *shared cycle* is the number of steps until they line up again. Each pair of voices that hits on the same step in that time is one *clash*.

To add a voice that never clashes, *place* it around the ones that you have. If it also has to hit one step that you name, *land* it on that step.

```stet
import me/evenbeats { Pattern, land_voice, place_voice }

fn main() {
  kick = Pattern.parse("x.....x...x.....")
  snare = land_voice(2, 16, [kick], landing: 4)
  hat = place_voice(4, 16, [kick, snare])
  for voice in [kick, snare, hat] { Console.print("{voice}") }
}
```

It prints:

```text
x.....x...x.....
....x.......x...
.x...x...x...x..
```

There are two other ways to keep voices apart. You can *fit* a voice, which spreads its hits evenly over the rests of one pattern, so that the two *interlock*. Or you can keep the voices that you have, and ask for rotations that make them clash less.

Place a voice if it should sound even in time, if the voices have different lengths, or if its hits should keep some distance from the others'. Fit it if you want to rotate it from gap to gap, or if the cycle is too long to place. A fitted voice is even over the gaps, even where a basic rhythm would fit. Around `x.....x....x....`, five fitted hits are `.x..x...x.x...x.`, and five placed ones are the basic rhythm `.x..x..x..x...x.`.

demo/main.stet is a longer tour, which also accents hits, rotates voices and recognizes patterns. Run it from this folder with `stet run demo/main.stet`.

## The calls
| Call | What it returns |
|-|-|
| `Rhythm(hits, steps, rotation = 0)` | A basic rhythm. Unless it's silent, it has a hit on step `rotation`. |
| `rhythm.pattern()`, `Pattern.parse(text)`, `Pattern(cells)` | A pattern. In text, a hit is `x`, `X` or `1`, and a rest is `.`, `-` or `0`. |
| `is_hit(step)`, `next_hit(from)`, on either | Whether a step is a hit, and the first hit on or after a step, which is none for silence. |
| `pattern.steps()`, `hits()`, `cells` | Its length, its number of hits, and a Bool for each step. |
| `pattern.rotated(rotation)`, `gaps()`, `merged(other)` | The pattern moved, its rests, and the hits of two equally long patterns together. |
| `pattern.accents(count, rotation = 0)` | That many of its hits, picked evenly to be played more strongly. The rotation counts hits. |
| `pattern.accent_levels(counts)` | Nested accents, as a level for each step: 0 for a rest, 1 for a plain hit, and one more for each accent. |
| `pattern.fit_voice(hits, rotation = 0)` | A voice that's spread evenly over its rests. The rotation counts rests. |
| `pattern.fit_voices(counts)` | Several voices, each in the gaps left by those before it. |
| `place_voice(hits, steps, others, clearance = 0)` | A voice that's as even in time as it can be, while it stays more than `clearance` steps from the hits of the others, which may have any lengths. |
| `place_voices(counts, others, clearance = 0)` | A voice for each `Counts { hits, steps }`, placed in turn around the others and those before it. |
| `land_voice(hits, steps, others, landing, clearance = 0)` | A placed voice that has a hit on step `landing`. |
| `land_voices(requests, others, clearance = 0)` | A voice for each `Request { hits, steps, landing = none }`, in turn. One with no landing step is placed as usual. |
| `shared_cycle(voices)` | The number of steps until voices of any lengths line up again. |
| `count_clashes(voices)` | How often, in that time, a pair of them hit on one step. |
| `pattern.suggest_rotation(others)` | The rotation that clashes least with the others. In a tie it's the smallest move, and later before earlier. |
| `suggest_rotations(voices)` | `rotations` for a whole group, and the rotated `voices`. They move until no single move helps, which isn't always the best possible. The first stays put, so if moving it would help, all the others go the opposite way. |
| `pattern.recognize()` | `:even(rhythm)` with the smallest rotation that fits, or `:uneven(imbalance)` with the shortest two stretches that differ by two hits or more. |

## How a voice is placed
A placed voice uses only *free* steps. A step is free if, on every repeat, it's more than the *clearance* before or after each of the others' hits, even across the end of a cycle. The clearance is 0 unless you give one. Lengths with a small common divisor leave few free steps, so none of a 5-step voice's is free around `x...`.

The voice's *drift* says how uneven it is. With k hits in n steps, hit i's exact time is i × n / k, and its *offset* is its step minus that time. The drift is the largest offset minus the smallest. Of all choices of free steps, the voice has:
1. the least drift;
2. then the least sum of squared distances from each hit to the next, round the cycle;
3. then the earliest first hit, the latest second hit, the latest third, and so on.

The voices of a list are placed in turn, and an earlier one never moves for a later one.

A negative clearance is refused first. Then each voice in turn is refused if it has no steps, or if its hits are negative or more than its free steps.

## How a voice lands
Of equally good voices, `place_voice` takes the earliest, so 2 in 16 around `x.....x...x.....` is `.x.......x......`. `land_voice` takes one with a hit on the step that you name. Landing on 4, that snare is `....x.......x...`, and so it is for 12, 20 and -12. The pattern still starts at step 0.

A landing step never makes a voice drift more. Of the choices that drift least of all, and have that hit, the voice has:
1. the least sum of squares, which may be more than without a landing step;
2. then, counted from the landing step round the cycle, the latest second hit, the latest third, and so on.

So with nothing in the way, it's the basic rhythm, rotated by the landing step.

Placing's refusals come first. After those, a voice fails with `CannotLand { landing }`, which has the step as you wrote it, if:
- it has no hits;
- the step isn't free; or
- a hit there would make it drift more. That snare can't land on 8, since step 0 is taken, and a basic rhythm fits elsewhere.

In a list, an earlier voice doesn't keep a later one's landing step free, so put the voices that land first.

## What's proved
Stet's compiler proves these rules for every input.

No call in the table panics, whatever it's given, unless memory runs out.

**Rhythms and patterns**
- A rhythm's cycle has exactly the requested hits, and any two equally long stretches of it differ by at most one hit. Its pattern has the same hits on the same steps.
- Unless it's silent, a rhythm has a hit on step `rotation`. Each other hit is on its exact time from there, or the first step after it.
- The next hit is a hit, and none is skipped on the way, from any step.
- A pattern has just the cells or symbols that it was made from. It prints as `x` and `.`, and reads back the same.
- A pattern that's called even is exactly the reported rhythm. Every basic rhythm's pattern is called even, with the smallest rotation that fits.
- A pattern that's called uneven really has the two reported stretches, which differ by two hits or more. They're the first fullest and the first emptiest of their length, and no two shorter stretches differ by more than one hit.

**Accents and fitted voices**
- Accents fall only on hits, and each layer has the requested number. Counting only the pattern's hits, they form a basic rhythm.
- A fitted voice has the requested hits, and shares no step with the pattern. Counting only the pattern's rests, it's a basic rhythm.
- `accent_levels` picks each layer from the one before, as `accents` would. `fit_voices` fits each voice into the gaps that are left, as `fit_voice` would, so no two share a step.

**Placed voices, with a landing step or without**
- A voice has the requested hits and steps, and a hit on its landing step if it has one.
- However long it plays, none of its hits is on or within the clearance of another voice's hit.
- No other choice of free steps drifts less. If any rotation of the basic rhythm fits, the voice is a basic rhythm. A landing step that would break either rule is refused.
- Ties are settled by the numbered rules above, for placing or for landing.
- In a list, each voice is what `place_voice` or `land_voice` would give around the others and the earlier voices.

**Clashes and rotations**
- `count_clashes` gives what a walk through every step of the shared cycle would.
- A suggested rotation never clashes more than the original, or than any other rotation. In a tie it's the smallest move, and later before earlier.
- A group's suggested rotations never clash more than the originals, and are all 0 unless they clash less. The first voice stays put, and none moves by more than half its cycle.
- The search for a group's rotations always ends. When it does, rotating any one voice, even the first, wouldn't reduce the clashes.

**Refusals**
- Rhythms, accents and fitted voices are refused only if their counts are impossible, and a pattern only if it's empty or has an unknown symbol.
- Rotations are refused only if the shared cycle is too long for an Int. Counting clashes is refused only then, or if the count is too large for an Int. A next hit is refused only if its step is too large for an Int.
- Placing is refused only for a negative clearance, no steps, or hits that are negative or more than the free steps, in that order. After those, a landing step is refused only if none of the choices that drift least has a hit there. A list is refused for its first voice that can't be placed.
- Each refusal gives a true reason, with the right numbers, such as how many hits there was room for, or the landing step as you wrote it.

## What's only tested
- Tests check the text of a `Problem`, a `CannotLand` or a rhythm.
- If several counts of accents or fitted voices don't fit, the first is the one that's reported.
- With nothing in the way, the basic rhythm that's placed is the unrotated one, or the one that's rotated by the landing step.
- A few examples check which arrangement a group gets, if there are several that no single move improves.
- A voice is refused for its hits, or for a landing step with no hits or that isn't free, before it's written out. tests/huge_voices.tests tries lengths up to an Int's.
- A program that says `must not panic` can make any of the calls, and be released. test/release.sh releases one that makes them all.
- The calls are quick on long cycles. test/timing.sh times the calls on a pattern at two million steps, a rotation against an equally long voice at 10,000, counting clashes over a day of seconds, and placing and landing from 256 steps to a week of seconds.
- The two programs above print what's shown. test/readme.sh runs them.

## Limits
- Accents are even over the hits, and fitted voices over the rests. Neither need be even in time.
- Voices are placed one at a time, so a list may be refused though another order would have fitted.
- A group's arrangement is one that no single move improves. Moving two voices at once may do better.
- To count clashes or suggest rotations, the length of the shared cycle has to fit in an Int, though nothing walks through it. Eight voices of 1,000 to 1,007 steps are already refused. Placing has no such limit.

## How long the calls take
The proofs don't cover how long a call takes. If no basic rhythm fits, placing tens of thousands of hits can take many minutes.

A rhythm's `is_hit` and `next_hit` take constant time. Most calls on a pattern are linear in its length, for each layer or voice that they make. These take longer:
- `count_clashes` makes a copy of the voices, and goes through them once for each length that they come in. So with a few lengths, twice as many voices take twice as long. 1,000 voices of 86,400 steps take about a fifth of a second, and 10,000 of 256 a hundredth.
- `suggest_rotation` goes through the hits once for each rotation, until the others repeat. That's quick against a short bar. Against an equally long voice it can be steps × hits, which is five to ten seconds for 50,000 hits in 100,000 steps.
- `suggest_rotations` does that for each voice, and again until none moves. That can take minutes for hundreds of voices of 86,400 steps, or for a few with many hits.

Placing a voice has these costs:
- The free steps repeat within the voice's length, and within the others' shared cycle. Finding them takes a pass over each other voice, whatever the clearance, and a pass over that repeat for each length that the others come in. Earlier voices count too, so a list of 1,000 voices of 10,000 steps takes about 20 seconds.
- A refusal for the hits takes no more than that, however long the voice is.
- If a basic rhythm fits, the search is linear in the steps, whatever the hits. A week's 604,800 take under a tenth of a second.
- If none fits, it takes steps × hits. It also takes about hits × drift × log(drift), with the drift in steps, for each starting point that it tries. There's at most one for each run of taken steps, and none for a run that's well under both the drift and steps / hits.
- It needs about 20 bytes for each step, and 8 for each hit. If no basic rhythm fits, that's about 50 for each step and each hit, and up to 100 × hits × drift more.

These are some times where no basic rhythm fits:

| Voice | Around | Time |
|-|-|-|
| Up to 256 steps | The slowest that we found | 0.001 s |
| 24 in 86,400 | The first 8 hours, and the first minute of every ten | 0.04 s |
| Up to 72 in 86,400 | The slowest quiet hours that we found | 1 s |
| 1,000 in 86,400 | The first 8 hours, and the first minute of every ten | 2 s, and 1.2 GB |
| 1,000 in 10,000 | `x...`, and 5,000 hits and then 5,000 rests | 0.1 s |
| 7,001 in 10,000 | `x...` | 1 s |
| 60,001 in 86,400 | `x...` | 95 s |

Landing costs about as much time and memory as placing, and so does a refusal for drifting more. A refusal for having no hits, or for a landing step that isn't free, costs only what finding the free steps does.

## Running out of memory
The proofs don't cover running out of memory, which stops the program. No length is refused for being too long. `rhythm.pattern()` needs a byte for each step, and placing needs about 20 or more. So check a length that comes from outside before you pass it on.

A request to place or land an enormous voice may run out in just these cases:
- Its hits fit, and it has no landing step, or it has hits and a free landing step. So it would be placed, even as silence, or refused for drifting more. A list stops at such a voice, even if a later one would be refused.
- The other voices, with any placed earlier, also take an enormous number of steps to line up. Its hits are checked with a byte for each step until the free steps repeat, so a million is no trouble.
