// Finds the best basic rhythm that fits on the free steps, in time that's linear in its length.
//
// A choice is a basic rhythm if its offsets are less than a step apart. Then it's fixed by
// a *delay*, since each hit is on the first step whose offset is at least that. A step's *phase* is
// its number times the hits, wrapped at the steps, and the hits are on the steps whose phase is
// less than `hits` after the delay. Like offsets, delays are multiplied by the number of hits.

part of evenbeats

// Returns the best choice if any basic rhythm fits. They all have the same drift and squares, and
// every other choice drifts more, so only the rules for their hits are left to decide.
fn basic_choice(hits: Int, free: Pattern) -> List<Int>? {
  spec steps = free.cells.size

  proved require 0 < hits <= free.cells.size
  claim every rival: [Int] {
    if free.offers(rival, hits) and drift_of(rival, steps) < hits { result is not none }
  } by {
    steady_choice_has_a_delay(free, rival)
  }

  claim if result is some(choice) { free.has_steady_best(choice, hits) }

  delay = try best_delay(hits, free)
  choice = due_steps(hits, free.steps(), delay)
  proof best_delay_is_best(free, choice, delay)
  choice
}

// Of the delays that fit, returns the one with the earliest first hit, and then the latest others.
fn best_delay(hits: Int, free: Pattern) -> Int? {
  proved require 0 < hits <= free.cells.size
  claim if result is some(delay) {
    free.has_best_delay(delay, hits)
  } else {
    every delay: Int { not free.fits_delay(delay, hits) }
  }

  steps = free.steps()

  // A delay fits if no taken phase is less than `hits` after it, so these are waits until one.
  phases = taken_phases(hits, free)
  waits = waits_for(phases)
  for first_hit in 0..steps / hits + 1 {
    invariant every done: Int {
      if done <= (first_hit - 1) * hits { not free.fits_delay(done, hits) }
    }

    // These are the delays that put the first hit on this step.
    longest = min(first_hit * hits, steps - hits)
    for delay in reverse (first_hit - 1) * hits + 1..longest + 1 {
      invariant every done in delay..longest + 1 { not free.fits_delay(done, hits) }

      proof waits_show_what_fits(free, phases, waits, delay, hits)
      if waits[delay.floor_mod(steps)] >= hits { return delay }
    }
  }

  none
}

// Returns a pattern with a hit on the phase of each step that isn't free.
fn taken_phases(hits: Int, free: Pattern) -> Pattern {
  proved require 0 < hits <= free.cells.size
  claim free.has_taken_phases(result.cells, hits, free.cells.size)

  steps = free.steps()
  var cells = List.filled(steps, false), phase = 0
  for step, is_free in free.cells {
    invariant phase == (step * hits).floor_mod(steps) and free.has_taken_phases(cells, hits, step)

    if not is_free { cells[phase] = true }
    phase = (phase + hits) % steps
  }

  Pattern { cells }
}
