// Placed voices, which are as even in time as the other voices leave room for.

part of evenbeats

// Returns a voice of `hits` in `steps`, whose hits are always more than `clearance` steps from
// those of the others. Of all such voices it has the least drift, then the least sum of squared
// distances between its hits, then the earliest first hit, and then the latest second, third and so
// on.
pub fn place_voice(hits: Int, steps: Int, others: [Pattern], clearance: Int = 0) -> Pattern
    fails Problem {
  spec room = room_for(steps, others, clearance)
  claim succeeds == (clearance >= 0 and steps >= 1 and 0 <= hits <= room)
  claim if clearance < 0 { fails :negative_clearance }
  claim if clearance >= 0 and steps < 1 { fails :no_steps }
  claim if clearance >= 0 and steps >= 1 and fails {
    fails :does_not_fit(asked) and asked.hits == hits and asked.room == room
  }

  claim if succeeds { result.steps() == steps and result.hits() == hits }
  claim if succeeds {
    every other in others { result.stays_clear_of(other, clearance) }
  }

  // No other choice of free steps drifts less, or wins by the rules for ties.
  claim if succeeds and hits > 0 {
    is_choice(result.hit_steps(), hits, steps, others, clearance) and every rival: [Int] {
      if is_choice(rival, hits, steps, others, clearance) {
        drift_of(result.hit_steps(), steps) <= drift_of(rival, steps)
          and not is_better(rival, result.hit_steps(), steps)
      }
    }
  }

  // If any rotation of the basic rhythm fits, the voice is a basic rhythm.
  claim if succeeds {
    every rhythm: Rhythm {
      if rhythm.hits == hits and rhythm.steps == steps and rhythm.is_free_of(others, clearance) {
        any basic: Rhythm { basic.plays(result) }
      }
    }
  }

  claim terminates
  claim never panics

  free = checked_free_steps(hits, steps, others, clearance).repeated_to(steps)
  proof room_is_counted(free, steps, others, clearance)
  choice = if hits == 0 { List<Int>() } else { best_choice(hits, free, :squares) }
  voice = pattern_of(choice, steps)
  proof voice_is_clear_and_even(voice, choice, free, others, clearance)
  voice
}

// Returns one repeat of a voice's free steps, or refuses its clearance, its steps or its hits, in
// that order. The voice may be too long to write out, so every refusal that can should come first.
fn checked_free_steps(hits: Int, steps: Int, others: [Pattern], clearance: Int) -> Pattern
    fails Problem {
  if clearance < 0 { fail :negative_clearance }
  if steps < 1 { fail :no_steps }
  free = free_steps(steps, others, clearance)
  proof room_is_counted(free, steps, others, clearance)
  check_fit(hits, steps / free.steps() * free.hits())
  free
}

// The size of a voice that's yet to be placed.
pub data Counts { hits: Int, steps: Int }

// Returns a voice for each of the counts. Each is placed around the others and the voices before
// it, which never move to make room for it.
pub fn place_voices(counts: [Counts], others: [Pattern], clearance: Int = 0) -> List<Pattern>
    fails Problem {
  claim if clearance < 0 { fails :negative_clearance }

  // Each voice is what `place_voice` gives, around the others and those before it.
  claim if succeeds {
    result.size == counts.size and are_placed(result, counts, others, clearance)
  }

  claim if succeeds {
    every index, voice in result {
      voice.hits() == counts[index].hits
        and voice.steps() == counts[index].steps
        and (every other in others { voice.stays_clear_of(other, clearance) })
        and every earlier in 0..index { voice.stays_clear_of(result[earlier], clearance) }
    }
  }

  // Any other refusal is of the first voice that can't be placed, with the room that was left.
  claim if clearance >= 0 and fails {
    any earlier: [Pattern] {
      earlier.size < counts.size and are_placed(earlier, counts, others, clearance) and {
        wanted = counts[earlier.size]
        room = room_for(wanted.steps, others + earlier, clearance)
        if wanted.steps < 1 {
          fails :no_steps
        } else {
          not (0 <= wanted.hits <= room)
            and fails :does_not_fit(asked)
            and asked.hits == wanted.hits
            and asked.room == room
        }
      }
    }
  }

  claim terminates
  claim never panics

  if clearance < 0 { fail :negative_clearance }

  var voices = List<Pattern>(), taken = copy others
  for index, wanted in counts {
    invariant voices.size == index and taken == others + voices
    invariant are_placed(voices, counts, others, clearance)

    voice = place_voice(wanted.hits, wanted.steps, taken, clearance)
    taken.push(voice)
    voices.push(voice)
  }

  voices
}

// These are the voices for the first of the counts.
pub spec fn are_placed(
  voices: [Pattern],
  counts: [Counts],
  others: [Pattern],
  clearance: Int,
) -> Bool {
  voices.size <= counts.size
    and others.size + voices.size <= Size.max_items()
    and every index, voice in voices {
      place_voice(
        counts[index].hits,
        counts[index].steps,
        others + voices[..index],
        clearance,
      ) returns placed and voice == placed
    }
}

// The number of free steps.
pub spec fn room_for(steps: Int, others: [Pattern], clearance: Int) -> Int {
  range_list(0, steps).count(step => is_free(step, steps, others, clearance))
}

// However long they play, each hit of one is more than `clearance` steps from each of the other's.
pub spec fn Pattern.stays_clear_of(self, other: Pattern, clearance: Int) -> Bool {
  every step: Int {
    every other_step: Int {
      if @sounds(step) and other.sounds(other_step) { (step - other_step).abs() > clearance }
    }
  }
}

// Each of its hits is on a free step.
pub spec fn Rhythm.is_free_of(self, others: [Pattern], clearance: Int) -> Bool {
  every step in 0..@steps {
    if @sounds(step) { is_free(step, @steps, others, clearance) }
  }
}
