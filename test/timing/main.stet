// Times placing, with a landing step and without, at the sizes that it has to handle quickly.
// test/timing.sh builds and runs this.

import evenbeats { Pattern, Rhythm, count_clashes, land_voice, place_voice }

fn check(what: Str, is_right: Bool) {
  if not is_right { panic("failed: {what}") }
  Console.print("ok: {what}")
}

// Places a voice around the other, and then lands one on a step that the first shows to be
// possible. Checks both voices, and returns the longer time.
fn time_placing(hits: Int, steps: Int, other: Pattern) -> Duration {
  start = Clock.monotonic()
  voice = place_voice(hits, steps, [other])
  if voice.hits() != hits or count_clashes([voice, other]) != 0 {
    panic("wrong answer: placing {hits} in {steps}")
  }

  landing = voice.next_hit(steps / 2) else panic("the voice has hits")
  placed = Clock.monotonic()
  landed = land_voice(hits, steps, [other], landing)
  if landed.hits() != hits or count_clashes([landed, other]) != 0 or not landed.is_hit(landing) {
    panic("wrong answer: landing {hits} in {steps}")
  }

  max(placed - start, Clock.monotonic() - placed)
}

// A long run of taken steps forces the most drift, which leaves each hit the most steps to try.
fn run_of_hits(length: Int, steps: Int) -> Pattern {
  Pattern(List.filled_by(steps, step => step < length)).rotated(steps / 3)
}

fn main() {
  var slowest = 0s
  for steps in [256, 128, 64, 16] {
    for length in 1..steps by 7 {
      for hits in 4..=256 - length * (256 / steps) by 4 {
        slowest = max(slowest, time_placing(hits, 256, run_of_hits(length, steps)))
      }
    }
  }

  check("placing 256 steps within a second", slowest < 1s)

  // With nothing in the way, every rotation fits.
  silence = Pattern.parse(".")
  for hits in [3_001, 9_999, 10_000] {
    check("placing {hits} in 10,000 within seconds", time_placing(hits, 10_000, silence) < 5s)
  }

  last_fit = Rhythm(3_001, 10_000, 7_777).pattern()
  check(
    "placing the only rotation that fits",
    place_voice(3_001, 10_000, [last_fit.gaps()]) == last_fit,
  )

  // Many hits tie for the smallest offset here, and only one of them needs a search.
  check("placing around a long run", time_placing(500, 3_000, run_of_hits(1_500, 3_000)) < 20s)
}
