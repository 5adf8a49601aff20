// Runs each job on long cycles, so that one that becomes needlessly slow is noticed.

import evenbeats { Pattern, Rhythm, count_clashes, place_voice, suggest_rotations }

fn check(what: Str, is_right: Bool) {
  if not is_right { panic("wrong answer: {what}") }
  Console.print("ok: {what}")
}

// Returns how long it took to place a voice around the other, and checks the voice.
fn time_placing(hits: Int, steps: Int, other: Pattern) -> Duration {
  start = Clock.monotonic()
  voice = place_voice(hits, steps, [other])
  if voice.hits() != hits or count_clashes([voice, other]) != 0 {
    panic("wrong answer: placing {hits} in {steps}")
  }

  Clock.monotonic() - start
}

// A long run of taken steps forces the most drift, which leaves each hit the most steps to try.
fn run_of_hits(length: Int, steps: Int) -> Pattern {
  Pattern(List.filled_by(steps, step => step < length)).rotated(steps / 3)
}

fn check_placing() {
  var slowest = 0s
  for steps in [256, 128, 64, 16] {
    for length in 1..steps by 7 {
      for hits in 4..=256 - length * (256 / steps) by 4 {
        slowest = max(slowest, time_placing(hits, 256, run_of_hits(length, steps)))
      }
    }
  }

  check("placing 256 steps within a second", slowest < 1s)

  // With nothing in the way, every rotation fits, and they all have to be compared.
  silence = Pattern.parse(".")
  for hits in [3_001, 9_999, 10_000] {
    check("placing {hits} in 10,000 within seconds", time_placing(hits, 10_000, silence) < 5s)
  }

  last_fit = Rhythm(3_001, 10_000, 7_777).pattern()
  check(
    "placing the only rotation that fits",
    place_voice(3_001, 10_000, [last_fit.gaps()]) == last_fit,
  )

  // Many hits tie for the smallest offset here, and a search from each would take minutes.
  check("placing around a long run", time_placing(500, 3_000, run_of_hits(1_500, 3_000)) < 20s)
}

fn main() {
  // Neighboring Fibonacci numbers make the rhythm whose structure is deepest.
  rhythm = Rhythm(832_040, 2_178_309, 1_000)
  long = rhythm.pattern()
  check("text", Pattern.parse("{long}") == long)
  check("recognition", long.recognize() == :even(rhythm))
  check("accents", long.accent_levels([1_000, 10]).count(level => level == 3) == 10)
  check("interlocking", count_clashes([long] + long.fit_voices([500_000, 300_000])) == 0)

  // With no common factor, each hit of one voice meets each of the other's once.
  check("clashes", count_clashes([long, Rhythm(300_000, 1_000_003).pattern()]) == 832_040 * 300_000)

  var cells = List.filled(2_000_000, false)
  (cells[0], cells[999_999]) = (true, true)
  check("unevenness", Pattern(cells).recognize() is :uneven(found) and found.length == 1_000_000)
  check("next hit", Pattern(cells).next_hit(4_000_001_000_000) == 4_000_002_000_000)

  // This has a hit on every fourth step of its first half, so one step later misses the beat.
  half = Pattern(List.filled_by(2_000_000, step => step < 1_000_000 and step % 4 == 0))
  check("rotation against a bar", half.suggest_rotation([Rhythm(4, 16).pattern()]) == 1)

  voice = Rhythm(3_001, 10_000).pattern()
  check("rotation", count_clashes([voice, voice.rotated(voice.suggest_rotation([voice]))]) == 0)

  band = List.filled_by(64, index => Rhythm(index + 1, [192, 256, 384][index % 3]).pattern())
  check("arrangement", count_clashes(suggest_rotations(band).voices) < count_clashes(band))

  check_placing()
}
