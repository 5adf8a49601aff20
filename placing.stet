// Placed voices, which are as even in time as the other voices leave room for.

part of evenbeats

// Returns a voice of `hits` in `steps`, whose hits are always more than `clearance` steps from
// those of the others. Of all such voices it has the least drift, then the least sum of squared
// distances between its hits, then the earliest first hit, and then the latest second, third and so
// on.
pub fn place_voice(hits: Int, steps: Int, others: [Pattern], clearance: Int = 0) -> Pattern
    fails Problem {
  spec room = room_for(steps, others, clearance)
  claim succeeds == (clearance >= 0 and steps >= 1 and 0 <= hits <= room)
  claim if clearance < 0 { fails :negative_clearance }
  claim if clearance >= 0 and steps < 1 { fails :no_steps }
  claim if clearance >= 0 and steps >= 1 and fails {
    fails :does_not_fit(asked) and asked.hits == hits and asked.room == room
  }

  claim if succeeds { result.steps() == steps and result.hits() == hits }
  claim if succeeds {
    every other in others { result.stays_clear_of(other, clearance) }
  }

  // No other choice of free steps drifts less, or wins by the rules for ties.
  claim if succeeds and hits > 0 {
    is_choice(result.hit_steps(), hits, steps, others, clearance) and every rival: [Int] {
      if is_choice(rival, hits, steps, others, clearance) {
        drift_of(result.hit_steps(), steps) <= drift_of(rival, steps)
          and not is_better(rival, result.hit_steps(), steps)
      }
    }
  }

  // If any rotation of the basic rhythm fits, the voice is a basic rhythm.
  claim if succeeds {
    every rhythm: Rhythm {
      if rhythm.hits == hits and rhythm.steps == steps and rhythm.is_free_of(others, clearance) {
        any basic: Rhythm { basic.plays(result) }
      }
    }
  }

  claim terminates
  claim never panics

  free = checked_free_steps(hits, steps, others, clearance).repeated_to(steps)
  proof room_is_counted(free, steps, others, clearance)
  choice = if hits == 0 { List<Int>() } else { best_choice(hits, free, :squares) }
  voice = pattern_of(choice, steps)
  proof voice_is_clear_and_even(voice, choice, free, others, clearance)
  voice
}

// Returns one repeat of a voice's free steps, or refuses its clearance, its steps or its hits, in
// that order. The voice may be too long to write out, so every refusal that can should come first.
fn checked_free_steps(hits: Int, steps: Int, others: [Pattern], clearance: Int) -> Pattern
    fails Problem {
  if clearance < 0 { fail :negative_clearance }
  if steps < 1 { fail :no_steps }
  one_repeat = free_steps(steps, others, clearance)
  proof room_is_counted(one_repeat, steps, others, clearance)
  check_fit(hits, steps / one_repeat.steps() * one_repeat.hits())
  one_repeat
}

// The number of free steps.
pub spec fn room_for(steps: Int, others: [Pattern], clearance: Int) -> Int {
  range_list(0, steps).count(step => is_free(step, steps, others, clearance))
}

// However long they play, each hit of one is more than `clearance` steps from each of the other's.
pub spec fn Pattern.stays_clear_of(self, other: Pattern, clearance: Int) -> Bool {
  every step: Int {
    every other_step: Int {
      if @sounds(step) and other.sounds(other_step) { (step - other_step).abs() > clearance }
    }
  }
}

// Each of its hits is on a free step.
pub spec fn Rhythm.is_free_of(self, others: [Pattern], clearance: Int) -> Bool {
  every step in 0..@steps {
    if @sounds(step) { is_free(step, @steps, others, clearance) }
  }
}
