// Runs each job on long cycles, so that one that becomes needlessly slow is noticed.

import evenbeats { Pattern, Rhythm, count_clashes, suggest_rotations }

fn check(what: Str, is_right: Bool) {
  if not is_right { panic("wrong answer: {what}") }
  Console.print("ok: {what}")
}

fn main() {
  // Neighboring Fibonacci numbers make the rhythm whose structure is deepest.
  rhythm = Rhythm(832_040, 2_178_309, 1_000)
  long = rhythm.pattern()
  check("text", Pattern.parse("{long}") == long)
  check("recognition", long.recognize() == :even(rhythm))
  check("accents", long.accent_levels([1_000, 10]).count(level => level == 3) == 10)
  check("interlocking", count_clashes([long] + long.fit_voices([500_000, 300_000])) == 0)

  // With no common factor, each hit of one voice meets each of the other's once.
  check("clashes", count_clashes([long, Rhythm(300_000, 1_000_003).pattern()]) == 832_040 * 300_000)

  var cells = List.filled(2_000_000, false)
  (cells[0], cells[999_999]) = (true, true)
  check("unevenness", Pattern(cells).recognize() is :uneven(found) and found.length == 1_000_000)
  check("next hit", Pattern(cells).next_hit(4_000_001_000_000) == 4_000_002_000_000)

  // This has a hit on every fourth step of its first half, so one step later misses the beat.
  half = Pattern(List.filled_by(2_000_000, step => step < 1_000_000 and step % 4 == 0))
  check("rotation against a bar", half.suggest_rotation([Rhythm(4, 16).pattern()]) == 1)

  voice = Rhythm(3_001, 10_000).pattern()
  check("rotation", count_clashes([voice, voice.rotated(voice.suggest_rotation([voice]))]) == 0)

  band = List.filled_by(64, index => Rhythm(index + 1, [192, 256, 384][index % 3]).pattern())
  check("arrangement", count_clashes(suggest_rotations(band).voices) < count_clashes(band))
}
