// Times each job at the sizes that it has to handle, and checks its answer. test/timing.sh builds
// and runs this. A new timing goes in the part for its job, and is called from that part's first
// function.

import evenbeats {
  CannotLand, Pattern, Rhythm, count_clashes, land_voice, place_voice, shared_cycle,
  suggest_rotations,
}
import random

part patterns, clashes, placing

const day = 86_400
const week = 7 * day

fn main() {
  time_patterns()
  time_clashes()
  time_placing()
}

// Checks that a job gives the right answer within a few seconds.
fn check_quickly<E>(what: Str, is_right: fn() -> Bool fails E) fails E {
  check_time(what, time_answer(what, is_right))
}

// Checks a job's answer, and returns how long it took.
fn time_answer<E>(what: Str, is_right: fn() -> Bool fails E) -> Duration fails E {
  start = Clock.monotonic()
  if not is_right() { panic("wrong answer: {what}") }
  Clock.monotonic() - start
}

fn check_time(what: Str, time: Duration, limit: Duration = 5s) {
  Console.print("{what}: {time}")
  if time >= limit { panic("too slow: {what}") }
}

// Returns this many voices, which start a minute apart.
fn staggered(count: Size, hits: Int, steps: Int) -> List<Pattern> {
  first = Rhythm(hits, steps).pattern()
  List.filled_by(count, index => first.rotated(60 * index))
}
