// Times placing, with a landing step and without.

part of main

fn time_placing() {
  place_short_voices()
  place_thousands_of_steps()
  place_around_quiet_hours()
  place_around_drawn_hours()
  place_a_tenth_of_a_week()
  place_drawn_rhythms()
  refuse_a_huge_voice()
}

// Places a voice, and lands one on a step that the first shows to be possible. Checks both voices,
// and returns the longer time.
fn place_and_land(hits: Int, steps: Int, others: [Pattern]) -> Duration {
  var landing = 0
  to_place = time_answer("placing {hits} in {steps}", () => {
    voice = place_voice(hits, steps, others)
    landing = voice.next_hit(steps / 2) else panic("the voice has hits")
    is_clear(voice, hits, others)
  })

  to_land = time_answer("landing {hits} in {steps}", () => {
    voice = land_voice(hits, steps, others, landing)
    voice.is_hit(landing) and is_clear(voice, hits, others)
  })

  max(to_place, to_land)
}

fn is_clear(voice: Pattern, hits: Int, others: [Pattern]) -> Bool {
  voice.hits() == hits and others.all(other => count_clashes([copy voice, other]) == 0)
}

// Returns a voice that starts with a run of hits, and rests for the rest of its steps.
fn run_of_hits(length: Int, steps: Int) -> Pattern {
  Pattern(List.filled_by(steps, step => step < length))
}

// A long run of taken steps forces the most drift, which leaves each hit the most steps to try.
fn place_short_voices() {
  var slowest = 0s
  for steps in [256, 128, 64, 16] {
    for length in 1..steps by 7 {
      others = [run_of_hits(length, steps).rotated(steps / 3)]
      for hits in 4..=256 - length * (256 / steps) by 4 {
        slowest = max(slowest, place_and_land(hits, 256, others))
      }
    }
  }

  check_time("the slowest voice of 256 steps", slowest, limit: 1s)
}

fn place_thousands_of_steps() {
  // With nothing in the way, every rotation fits.
  silence = [Pattern.parse(".")]
  for hits in [3_001, 9_999, 10_000] {
    check_time("{hits} in 10,000", place_and_land(hits, 10_000, silence))
  }

  last_fit = Rhythm(3_001, 10_000, 7_777).pattern()
  check_quickly("placing the only rotation that fits", () => {
    place_voice(3_001, 10_000, [last_fit.gaps()]) == last_fit
  })

  // Many hits tie for the smallest offset here, and only one of them needs a search.
  run = run_of_hits(1_500, 3_000).rotated(1_000)
  check_time("500 around a long run", place_and_land(500, 3_000, [run]))
}

fn place_around_quiet_hours() {
  quiet = [run_of_hits(28_800, day), run_of_hits(60, 600)]
  var cells = List.filled(day, false)
  for hit in 0..24 { cells[28_860 + 2_501 * hit + min(hit, 16)] = true }

  check_quickly("placing a pump", () => place_voice(24, day, quiet).cells == cells)
  check_quickly("landing a pump", () => land_voice(24, day, quiet, 28_860).cells == cells)

  others = [Pattern.parse("x..."), run_of_hits(5_000, 10_000)]
  check_quickly("placing 1,000 in 10,000", () => place_voice(1_000, 10_000, others).hits() == 1_000)
}

// Draws a long quiet time, and shorter ones that repeat. They're in round numbers, since those make
// the most choices tie for the least drift.
fn place_around_drawn_hours() {
  var rng = random.new(2)
  for _ in 0..12 {
    night = run_of_hits(3_600 * rng.between(2, 16), day).rotated(3_600 * rng.below(24))
    var others: List<Pattern> = [night]
    for _ in 0..rng.between(1, 2) {
      steps = [4, 60, 600, 1_800, 3_600, 7_200][rng.below(6)]
      others.push(run_of_hits(max(steps / [3, 4, 10, 60][rng.below(4)], 1), steps))
    }

    hits = [12, 24, 25, 36, 48, 60][rng.below(6)]
    check_time("{hits} around drawn hours", place_and_land(hits, day, others))
  }
}

fn place_a_tenth_of_a_week() {
  tenth = Rhythm(60_480, week).pattern()
  check_quickly("placing around nothing", () => place_voice(60_480, week, []) == tenth)

  bar = [Pattern.parse("xxx.......")]
  check_quickly("placing around a bar", () => place_voice(60_480, week, bar) == tenth.rotated(3))
  check_quickly("landing around a bar", () => land_voice(60_480, week, bar, -3) == tenth.rotated(7))

  half = Rhythm(43_199, day, 777).pattern()
  check_quickly("landing around nothing", () => land_voice(43_199, day, [], 777) == half)
}

// Draws a basic rhythm, and other voices that take from a few to all of its rests. So anything from
// nearly every rotation to just that one fits.
fn place_drawn_rhythms() {
  var rng = random.new(3)
  for round in 0..12 {
    steps = if round % 2 == 0 { week } else { rng.between(day, week) }
    hits = [steps - 1, steps / 2, steps / 50, rng.between(1, steps)][round % 4]
    rests = Rhythm(hits, steps, rng.below(steps)).pattern().gaps()
    taken = [1, rng.between(1, min(20, rests.hits())), rests.hits()][round % 3]
    others = List.filled_by(3, _ => rests.accents(taken, rng.below(steps)))
    check_time("{hits} in {steps}", place_and_land(hits, steps, others))

    // This may be refused, but either answer has to be quick.
    landing = rng.below(steps)
    check_quickly("landing {hits} in {steps} anywhere", () => {
      voice = land_voice(hits, steps, others, landing) catch CannotLand(_) {
        return rests.is_hit(landing)
      }

      voice.is_hit(landing) and voice.recognize() is :even(_)
    })
  }
}

// The others line up after nearly a million steps, though most of them are short.
fn refuse_a_huge_voice() {
  others = staggered(5_000, 1, 999) + staggered(5_000, 1, 1_000) + staggered(1, 1, 999_000)
  steps = 999_000 * 1_000_000_000_000

  // Starting a minute apart, they take every third step and every twentieth.
  room = steps / 60 * 38
  check_quickly("refusing a huge voice", () => {
    _ = place_voice(room + 1, steps, others) catch :does_not_fit(asked) {
      return asked.room == room
    }

    false
  })
}
