// Shows that the best choice makes a voice that stays clear of the others, and is a basic rhythm if
// any fits.

part of evenbeats

proof fn free_hits_stay_clear(voice: Pattern, other: Pattern, clearance: Int) {
  spec steps = voice.cells.size

  require every step, cell in voice.cells {
    if cell { misses(other, step, steps, clearance) }
  }

  claim voice.stays_clear_of(other, clearance)

  prove every step: Int {
    if voice.sounds(step) { not other.comes_near(step, clearance) }
  } by {
    prove not other.comes_near(step.floor_mod(steps) + step.floor_div(steps) * steps, clearance)
  }
}

// What `due_steps` returns for this rhythm.
spec fn Rhythm.due_steps(self) -> [Int] {
  require @hits > 0

  range_list(0, @hits).map(hit => (hit * @steps).ceil_div(@hits))
}

proof fn fitting_rhythm_is_a_choice(free: Pattern, rhythm: Rhythm) {
  spec steps = rhythm.steps

  require rhythm.hits > 0, free.cells.size == steps
  require every step in 0..steps {
    if rhythm.sounds(step) { free.cells[step] }
  }

  spec choice = moved(rhythm.due_steps(), rhythm.rotation, steps)
  claim free.offers(choice, rhythm.hits) and drift_of(choice, steps) < rhythm.hits

  due = rhythm.due_steps()
  prove every hit, step in due {
    0 <= step < steps and 0 <= offset(due, hit, steps) < rhythm.hits
  }

  prove every hit, step in due { free.sounds(rhythm.rotation + step) } by {
    each_hit_is_on_time(rhythm, hit)
    at = rhythm.rotation + step
    rhythm_repeats(rhythm, at.floor_mod(steps), at.floor_div(steps))
  }

  moved_steps_are_free(free, rhythm.rotation, due)
  moving_keeps_shape(due, rhythm.rotation, steps)
}

// The rhythm that starts on the choice's anchor plays it, since its delay is the anchor's offset.
proof fn anchor_starts_the_rhythm(choice: [Int], anchor: Int, rhythm: Rhythm, step: Int) {
  spec steps = rhythm.steps
  spec hits = rhythm.hits

  require choice.size == hits,
    is_rising(choice, steps),
    is_anchored(choice, anchor, steps, hits - 1)
  require rhythm.rotation == choice[anchor], 0 <= step < steps

  claim rhythm.sounds(step) == choice.has(step)

  delayed_choice_is_played(choice, offset(choice, anchor, steps), steps, step)
  position_repeats((step - rhythm.rotation) * hits, anchor, steps)
}

proof fn best_is_basic(free: Pattern, fitting: Rhythm, best: [Int], voice: Pattern) {
  spec steps = fitting.steps
  spec hits = fitting.hits

  require free.cells.size == steps, voice.cells.size == steps, best.size == hits
  require every step in 0..steps {
    if fitting.sounds(step) { free.cells[step] }
  }

  require every step, cell in voice.cells { cell == best.has(step) }
  require hits == 0 or (is_rising(best, steps) and free.has_none_below(drift_of(best, steps), hits))

  claim any basic: Rhythm { basic.plays(voice) }

  if hits > 0 {
    fitting_rhythm_is_a_choice(free, fitting)
    anchor = earliest_hit(best, hits, steps)
    basic = Rhythm { hits, steps, rotation: best[anchor] }
    prove every step in 0..steps { voice.cells[step] == basic.sounds(step) } by {
      anchor_starts_the_rhythm(best, anchor, basic, step)
    }
  }
}

// What placing and landing both claim of the voice that they make from a choice that drifts least.
proof fn voice_is_clear_and_even(
  voice: Pattern,
  choice: [Int],
  free: Pattern,
  others: [Pattern],
  clearance: Int,
) {
  spec steps = free.cells.size
  spec hits = choice.size

  require every step, cell in free.cells { cell == is_free(step, steps, others, clearance) }
  require voice.cells.size == steps, every step, cell in voice.cells { cell == choice.has(step) }
  require hits == 0
    or (free.offers(choice, hits) and free.has_none_below(drift_of(choice, steps), hits))

  claim every other in others { voice.stays_clear_of(other, clearance) } by {
    free_hits_stay_clear(voice, other, clearance)
  }

  claim every rhythm: Rhythm {
    if rhythm.hits == hits and rhythm.steps == steps and rhythm.is_free_of(others, clearance) {
      any basic: Rhythm { basic.plays(voice) }
    }
  } by {
    best_is_basic(free, rhythm, choice, voice)
  }
}
