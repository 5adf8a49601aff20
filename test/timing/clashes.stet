// Times counting clashes, and suggesting the rotations that reduce them.

part of main

fn time_clashes() {
  count_long_voices()
  count_pumps_and_lights()
  count_drawn_groups()
  rotate_long_voices()
}

// With no common factor, each hit of one voice meets each of the other's once.
fn count_long_voices() {
  voices = [Rhythm(832_040, 2_178_309, 1_000).pattern(), Rhythm(300_000, 1_000_003).pattern()]
  check_quickly("counting two long voices", () => count_clashes(voices) == 832_040 * 300_000)
}

fn count_pumps_and_lights() {
  pumps = staggered(1_000, 24, day)
  check_quickly("counting 1,000 pumps", () => count_clashes(pumps) == 188_160)

  both = pumps + staggered(1_000, 4, 3_600)
  check_quickly("counting pumps of two lengths", () => count_clashes(both) == 4_940_400)

  lights = staggered(10_000, 16, 256)
  check_quickly("counting 10,000 lights", () => count_clashes(lights) == 199_920_000)

  primes = [10_007, 10_009, 10_037, 10_039].map(steps => Rhythm(1, steps).pattern())
  check_quickly("counting in a long shared cycle", () => count_clashes(primes) == 602_762_722)
}

// Counts the pairs on each step of the shared cycle. Voices of one length are added up first, so
// that this is quick however short they are.
fn walk(voices: [Pattern]) -> Int {
  var tallies = Map<Int, List<Int>>()
  for voice in voices {
    edit tally = tallies.get_or_insert_by(voice.steps(), () => List.filled(voice.steps(), 0))
    for step, is_hit in voice.cells { tally[step] += Int(is_hit) }
  }

  var clashes = 0
  for step in 0..shared_cycle(voices) {
    playing = tallies.map((steps, tally) => tally[step % steps]).sum()
    clashes += playing * (playing - 1) / 2
  }

  clashes
}

// Draws a few lengths, and gives each as many steps as 300 days, in up to 30,000 voices. So a few
// long voices may be shuffled among very many short ones.
fn count_drawn_groups() {
  var rng = random.new(1)
  for _ in 0..8 {
    var lengths: List<Int> = [8, 16, 60, 256, 600, 3_600, day / 2, day]
    rng.shuffle(edit lengths)

    var voices = List<Pattern>()
    for steps in lengths[..rng.between(1, 5)] {
      shape = Rhythm(rng.between(1, steps), steps).pattern()
      for _ in 0..min(300 * day / steps, 30_000) { voices.push(shape.rotated(rng.below(steps))) }
    }

    rng.shuffle(edit voices)
    clashes = walk(voices)
    check_quickly("counting {voices.size} drawn voices", () => count_clashes(voices) == clashes)
  }
}

fn rotate_long_voices() {
  // This has a hit on every fourth step of its first half, so one step later misses the beat.
  half = Pattern(List.filled_by(2_000_000, step => step < 1_000_000 and step % 4 == 0))
  bar = Rhythm(4, 16).pattern()
  check_quickly("rotating against a bar", () => half.suggest_rotation([bar]) == 1)

  voice = Rhythm(3_001, 10_000).pattern()
  check_quickly("rotating against an equally long voice", () => {
    count_clashes([voice, voice.rotated(voice.suggest_rotation([voice]))]) == 0
  })

  band = List.filled_by(64, index => Rhythm(index + 1, [192, 256, 384][index % 3]).pattern())
  check_quickly("rotating a group", () => {
    count_clashes(suggest_rotations(band).voices) < count_clashes(band)
  })
}
