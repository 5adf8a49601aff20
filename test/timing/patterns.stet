// Times the calls on one pattern, which should all be linear in its two million steps.

part of main

fn time_patterns() {
  // Neighboring Fibonacci numbers make the rhythm whose structure is deepest.
  rhythm = Rhythm(832_040, 2_178_309, 1_000)
  long = rhythm.pattern()
  check_quickly("writing out", () => rhythm.pattern().hits() == rhythm.hits)
  check_quickly("text", () => Pattern.parse("{long}") == long)
  check_quickly("recognition", () => long.recognize() == :even(rhythm))
  check_quickly("accents", () => long.accent_levels([1_000, 10]).count(level => level == 3) == 10)
  check_quickly("interlocking", () => {
    count_clashes([long] + long.fit_voices([500_000, 300_000])) == 0
  })

  sparse = Pattern(List.filled_by(2_000_000, step => step == 0 or step == 999_999))
  check_quickly("unevenness", () => {
    sparse.recognize() is :uneven(found) and found.length == 1_000_000
  })

  check_quickly("next hit", () => sparse.next_hit(4_000_001_000_000) == 4_000_002_000_000)
}
