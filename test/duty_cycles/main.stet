// Runs the jobs that have to be quick on a day or a week of seconds. test/duty_cycles.sh builds and
// runs this.

import evenbeats { Pattern, Rhythm, count_clashes }

const day = 86_400

fn check_quickly<E>(what: Str, is_right: fn() -> Bool fails E) fails E {
  start = Clock.monotonic()
  is_answered = is_right()
  time = Clock.monotonic() - start
  Console.print("{what}: {time}")
  if not is_answered { panic("that answer was wrong") }
  if time > 5s { panic("that was too slow") }
}

// Returns this many voices, which start a minute apart.
fn staggered(count: Size, hits: Int, steps: Int) -> List<Pattern> {
  first = Rhythm(hits, steps).pattern()
  List.filled_by(count, index => first.rotated(60 * index))
}

fn count_pumps_and_lights() {
  pumps = staggered(1_000, 24, day)
  check_quickly("counting 1,000 pumps", () => count_clashes(pumps) == 188_160)

  both = pumps + staggered(1_000, 4, 3_600)
  check_quickly("counting pumps of two lengths", () => count_clashes(both) == 4_940_400)

  lights = staggered(10_000, 16, 256)
  check_quickly("counting 10,000 lights", () => count_clashes(lights) == 199_920_000)

  primes = [10_007, 10_009, 10_037, 10_039].map(steps => Rhythm(1, steps).pattern())
  check_quickly("counting in a long shared cycle", () => count_clashes(primes) == 602_762_722)
}

fn main() { count_pumps_and_lights() }
