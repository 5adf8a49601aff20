// Runs the jobs that have to be quick on a day or a week of seconds. test/duty_cycles.sh builds and
// runs this.

import evenbeats {
  CannotLand, Pattern, Rhythm, count_clashes, land_voice, place_voice, shared_cycle,
}
import random

const day = 86_400
const week = 7 * day

fn check_quickly<E>(what: Str, is_right: fn() -> Bool fails E) fails E {
  start = Clock.monotonic()
  is_answered = is_right()
  time = Clock.monotonic() - start
  Console.print("{what}: {time}")
  if not is_answered { panic("that answer was wrong") }
  if time > 5s { panic("that was too slow") }
}

// Returns this many voices, which start a minute apart.
fn staggered(count: Size, hits: Int, steps: Int) -> List<Pattern> {
  first = Rhythm(hits, steps).pattern()
  List.filled_by(count, index => first.rotated(60 * index))
}

fn count_pumps_and_lights() {
  pumps = staggered(1_000, 24, day)
  check_quickly("counting 1,000 pumps", () => count_clashes(pumps) == 188_160)

  both = pumps + staggered(1_000, 4, 3_600)
  check_quickly("counting pumps of two lengths", () => count_clashes(both) == 4_940_400)

  lights = staggered(10_000, 16, 256)
  check_quickly("counting 10,000 lights", () => count_clashes(lights) == 199_920_000)

  primes = [10_007, 10_009, 10_037, 10_039].map(steps => Rhythm(1, steps).pattern())
  check_quickly("counting in a long shared cycle", () => count_clashes(primes) == 602_762_722)
}

// Counts the pairs on each step of the shared cycle. Voices of one length are added up first, so
// that this is quick however short they are.
fn walk(voices: [Pattern]) -> Int {
  var tallies = Map<Int, List<Int>>()
  for voice in voices {
    edit tally = tallies.get_or_insert_by(voice.steps(), () => List.filled(voice.steps(), 0))
    for step, is_hit in voice.cells { tally[step] += Int(is_hit) }
  }

  var clashes = 0
  for step in 0..shared_cycle(voices) {
    playing = tallies.map((steps, tally) => tally[step % steps]).sum()
    clashes += playing * (playing - 1) / 2
  }

  clashes
}

// Draws a few lengths, and gives each as many steps as 300 days, in up to 30,000 voices. So a few
// long voices may be shuffled among very many short ones.
fn count_drawn_groups() {
  var rng = random.new(1)
  for _ in 0..8 {
    var lengths: List<Int> = [8, 16, 60, 256, 600, 3_600, day / 2, day]
    rng.shuffle(edit lengths)

    var voices = List<Pattern>()
    for steps in lengths[..rng.between(1, 5)] {
      shape = Rhythm(rng.between(1, steps), steps).pattern()
      for _ in 0..min(300 * day / steps, 30_000) { voices.push(shape.rotated(rng.below(steps))) }
    }

    rng.shuffle(edit voices)
    clashes = walk(voices)
    check_quickly("counting {voices.size} drawn voices", () => count_clashes(voices) == clashes)
  }
}

// Returns a voice that starts with a run of hits, and rests for the rest of its steps.
fn run_of_hits(length: Int, steps: Int) -> Pattern {
  Pattern(List.filled_by(steps, step => step < length))
}

fn place_around_quiet_hours() {
  quiet = [run_of_hits(28_800, day), run_of_hits(60, 600)]
  var cells = List.filled(day, false)
  for hit in 0..24 { cells[28_860 + 2_501 * hit + min(hit, 16)] = true }

  check_quickly("placing a pump", () => place_voice(24, day, quiet).cells == cells)
  check_quickly("landing a pump", () => land_voice(24, day, quiet, 28_860).cells == cells)

  others = [Pattern.parse("x..."), run_of_hits(5_000, 10_000)]
  check_quickly("placing 1,000 in 10,000", () => place_voice(1_000, 10_000, others).hits() == 1_000)
}

// Places a voice, and lands one on a step that the first shows to be possible.
fn place_and_land(hits: Int, steps: Int, others: [Pattern]) {
  var landing = 0
  check_quickly("placing {hits} in {steps}", () => {
    voice = place_voice(hits, steps, others)
    landing = voice.next_hit(steps / 2) else panic("the voice has hits")
    is_clear(voice, hits, others)
  })

  check_quickly("landing {hits} in {steps}", () => {
    voice = land_voice(hits, steps, others, landing)
    voice.is_hit(landing) and is_clear(voice, hits, others)
  })
}

fn is_clear(voice: Pattern, hits: Int, others: [Pattern]) -> Bool {
  voice.hits() == hits and others.all(other => count_clashes([copy voice, other]) == 0)
}

// Draws a long quiet time, and shorter ones that repeat. They're in round numbers, since those make
// the most choices tie for the least drift.
fn place_around_drawn_hours() {
  var rng = random.new(2)
  for _ in 0..12 {
    night = run_of_hits(3_600 * rng.between(2, 16), day).rotated(3_600 * rng.below(24))
    var others: List<Pattern> = [night]
    for _ in 0..rng.between(1, 2) {
      steps = [4, 60, 600, 1_800, 3_600, 7_200][rng.below(6)]
      others.push(run_of_hits(max(steps / [3, 4, 10, 60][rng.below(4)], 1), steps))
    }

    place_and_land([12, 24, 25, 36, 48, 60][rng.below(6)], day, others)
  }
}

fn place_a_tenth_of_a_week() {
  tenth = Rhythm(60_480, week).pattern()
  check_quickly("placing around nothing", () => place_voice(60_480, week, []) == tenth)

  bar = [Pattern.parse("xxx.......")]
  check_quickly("placing around a bar", () => place_voice(60_480, week, bar) == tenth.rotated(3))
  check_quickly("landing around a bar", () => land_voice(60_480, week, bar, -3) == tenth.rotated(7))

  half = Rhythm(43_199, day, 777).pattern()
  check_quickly("landing around nothing", () => land_voice(43_199, day, [], 777) == half)
}

// Draws a basic rhythm, and other voices that take from a few to all of its rests. So anything from
// nearly every rotation to just that one fits.
fn place_drawn_rhythms() {
  var rng = random.new(3)
  for round in 0..12 {
    steps = if round % 2 == 0 { week } else { rng.between(day, week) }
    hits = [steps - 1, steps / 2, steps / 50, rng.between(1, steps)][round % 4]
    rests = Rhythm(hits, steps, rng.below(steps)).pattern().gaps()
    taken = [1, rng.between(1, min(20, rests.hits())), rests.hits()][round % 3]
    others = List.filled_by(3, _ => rests.accents(taken, rng.below(steps)))
    place_and_land(hits, steps, others)

    // This may be refused, but either answer has to be quick.
    landing = rng.below(steps)
    check_quickly("landing {hits} in {steps} anywhere", () => {
      voice = land_voice(hits, steps, others, landing) catch CannotLand(_) {
        return rests.is_hit(landing)
      }

      voice.is_hit(landing) and voice.recognize() is :even(_)
    })
  }
}

// The others line up after nearly a million steps, though most of them are short.
fn refuse_a_huge_voice() {
  others = staggered(5_000, 1, 999) + staggered(5_000, 1, 1_000) + staggered(1, 1, 999_000)
  steps = 999_000 * 1_000_000_000_000

  // Starting a minute apart, they take every third step and every twentieth.
  room = steps / 60 * 38
  check_quickly("refusing a huge voice", () => {
    _ = place_voice(room + 1, steps, others) catch :does_not_fit(asked) {
      return asked.room == room
    }

    false
  })
}

fn main() {
  count_pumps_and_lights()
  count_drawn_groups()
  place_around_quiet_hours()
  place_around_drawn_hours()
  place_a_tenth_of_a_week()
  place_drawn_rhythms()
  refuse_a_huge_voice()
}
