// Placed voices, which are as even in time as the other voices leave room for.

part of evenbeats

// Returns a voice of `hits` in `steps`, whose hits are always more than `clearance` steps from
// those of the others. Of all such voices it has the least drift, then the least sum of squared
// distances between its hits, then the earliest first hit, and then the latest second, third and so
// on.
pub fn place_voice(hits: Int, steps: Int, others: [Pattern], clearance: Int = 0) -> Pattern
    fails Problem {
  spec room = room_for(steps, others, clearance)
  claim succeeds == (clearance >= 0 and steps >= 1 and 0 <= hits <= room)
  claim if clearance < 0 { fails :negative_clearance }
  claim if clearance >= 0 and steps < 1 { fails :no_steps }
  claim if clearance >= 0 and steps >= 1 and fails {
    fails :does_not_fit(asked) and asked.hits == hits and asked.room == room
  }

  claim if succeeds { result.steps() == steps and result.hits() == hits }
  claim if succeeds {
    every other in others { result.stays_clear_of(other, clearance) }
  }

  // No other choice of free steps drifts less, or wins by the rules for ties.
  claim if succeeds and hits > 0 {
    is_choice(result.hit_steps(), hits, steps, others, clearance) and every rival: [Int] {
      if is_choice(rival, hits, steps, others, clearance) {
        drift_of(result.hit_steps(), steps) <= drift_of(rival, steps)
          and not is_better(rival, result.hit_steps(), steps)
      }
    }
  }

  // If any rotation of the basic rhythm fits, the voice is a basic rhythm.
  claim if succeeds {
    every rhythm: Rhythm {
      if rhythm.hits == hits and rhythm.steps == steps and rhythm.is_free_of(others, clearance) {
        any basic: Rhythm { basic.plays(result) }
      }
    }
  }

  claim terminates
  claim never panics

  free = checked_free_steps(hits, steps, others, clearance).repeated_to(steps)
  proof room_is_counted(free, steps, others, clearance)
  choice = if hits == 0 { List<Int>() } else { best_choice(hits, free, :squares) }
  voice = pattern_of(choice, steps)
  prove every other in others { voice.stays_clear_of(other, clearance) } by {
    free_hits_stay_clear(voice, other, clearance)
  }

  prove every rhythm: Rhythm {
    if rhythm.hits == hits and rhythm.steps == steps and rhythm.is_free_of(others, clearance) {
      any basic: Rhythm { basic.plays(voice) }
    }
  } by {
    best_is_basic(free, rhythm, choice, voice)
  }

  voice
}

// Returns one repeat of a voice's free steps, or refuses its clearance, its steps or its hits, in
// that order. The voice may be too long to write out, so every refusal that can should come first.
fn checked_free_steps(hits: Int, steps: Int, others: [Pattern], clearance: Int) -> Pattern
    fails Problem {
  if clearance < 0 { fail :negative_clearance }
  if steps < 1 { fail :no_steps }
  free = free_steps(steps, others, clearance)
  proof room_is_counted(free, steps, others, clearance)
  check_fit(hits, steps / free.steps() * free.hits())
  free
}

// The size of a voice that's yet to be placed.
pub data Counts { hits: Int, steps: Int }

// Returns a voice for each of the counts. Each is placed around the others and the voices before
// it, which never move to make room for it.
pub fn place_voices(counts: [Counts], others: [Pattern], clearance: Int = 0) -> List<Pattern>
    fails Problem {
  claim if clearance < 0 { fails :negative_clearance }

  // Each voice is what `place_voice` gives, around the others and those before it.
  claim if succeeds {
    result.size == counts.size and are_placed(result, counts, others, clearance)
  }

  claim if succeeds {
    every index, voice in result {
      voice.hits() == counts[index].hits
        and voice.steps() == counts[index].steps
        and (every other in others { voice.stays_clear_of(other, clearance) })
        and every earlier in 0..index { voice.stays_clear_of(result[earlier], clearance) }
    }
  }

  // Any other refusal is of the first voice that can't be placed, with the room that was left.
  claim if clearance >= 0 and fails {
    any earlier: [Pattern] {
      earlier.size < counts.size and are_placed(earlier, counts, others, clearance) and {
        wanted = counts[earlier.size]
        room = room_for(wanted.steps, others + earlier, clearance)
        if wanted.steps < 1 {
          fails :no_steps
        } else {
          not (0 <= wanted.hits <= room)
            and fails :does_not_fit(asked)
            and asked.hits == wanted.hits
            and asked.room == room
        }
      }
    }
  }

  claim terminates
  claim never panics

  if clearance < 0 { fail :negative_clearance }

  var voices = List<Pattern>(), taken = copy others
  for index, wanted in counts {
    invariant voices.size == index and taken == others + voices
    invariant are_placed(voices, counts, others, clearance)

    voice = place_voice(wanted.hits, wanted.steps, taken, clearance)
    taken.push(voice)
    voices.push(voice)
  }

  voices
}

// These are the voices for the first of the counts.
pub spec fn are_placed(
  voices: [Pattern],
  counts: [Counts],
  others: [Pattern],
  clearance: Int,
) -> Bool {
  voices.size <= counts.size
    and others.size + voices.size <= Size.max_items()
    and every index, voice in voices {
      place_voice(
        counts[index].hits,
        counts[index].steps,
        others + voices[..index],
        clearance,
      ) returns placed and voice == placed
    }
}

// Returns the steps that the hits go on, in order.
fn best_choice(hits: Int, free: Pattern, priority: Priority) -> List<Int> {
  proved require 0 < hits <= free.hit_count()
  claim free.offers(result, hits)
  claim every rival: [Int] {
    if free.offers(rival, hits) { not outranks(rival, result, free.cells.size, priority) }
  }

  if basic_choice(hits, free) is some(choice) { return choice }

  steps = free.steps()
  due = due_steps(hits, steps)
  waits = waits_for(free)
  drifts = List.filled_by(steps, anchor => least_drift(waits[anchor..anchor + steps], due))
  prove free.has_drifts(drifts, waits, hits)
  proof some_anchor_has_a_drift(free, drifts, waits, hits)
  least = drifts.filter_map(drift => drift).min() else panic("there are enough free steps")
  prove is_least_of(drifts, least)
  proof least_is_least(free, drifts, waits, hits, least)

  var best: Candidate? = none
  for anchor, drift in drifts {
    invariant if best is some(kept) { free.has_candidate(kept, hits, least) }
    invariant every done in 0..anchor {
      if is_searched(done, drifts, waits, hits, least) {
        best is some(kept) and free.has_none_smoother(kept.choice, done, least, priority)
      }
    }

    if drift != least { continue }

    // An anchor can move on to the next free step if that's within the drift, and before the next
    // hit is due. If all of a choice's anchors could, it would drift less. So each choice is found
    // from an anchor that can't.
    move = i128(waits[anchor + 1] + 1) * hits
    if move <= least and move < steps { continue }

    candidate = best_from(anchor, free, waits, due, least, priority)
    if best is some(rival) {
      proof the_smoother_covers_both(free, candidate.choice, rival.choice, least, priority)
    }

    if best is not some(rival) or candidate.beats(rival, priority) { best = candidate }
  }

  winner = best else panic("some anchor has the least drift")
  proof searched_anchors_are_enough(free, drifts, waits, least, winner.choice, priority)
  winner.choice
}

// Returns the best of the choices that have this anchor, and drift no more than `drift`.
fn best_from(
  anchor: Int,
  free: Pattern,
  waits: [Int],
  due: [Int],
  drift: i128,
  priority: Priority,
) -> Candidate {
  proved require 0 <= anchor < free.cells.size and free.has_waits(waits)
  proved require are_due(due, free.cells.size)
  proved require is_least_drift(drift, waits[anchor..anchor + free.cells.size], due.size)
  claim free.has_candidate(result, due.size, drift)
  claim free.has_none_smoother(result.choice, anchor, drift, priority)

  steps = free.steps()
  lap = waits[anchor..anchor + steps]
  tour = smoothest(lap, due, drift, steps - anchor, priority)
  proof smoothest_is_best(free, lap, anchor, drift, tour, priority)
  choice = moved_later(tour, anchor, steps)
  Candidate { squares: sum_of_squares(choice, steps), choice }
}

data Candidate { squares: i128, choice: List<Int> }

fn Candidate.beats(self, rival: Candidate, priority: Priority) -> Bool {
  if priority == :first_hit and @choice[0] != rival.choice[0] {
    return @choice[0] < rival.choice[0]
  }

  if @squares != rival.squares { return @squares < rival.squares }
  if @choice[0] != rival.choice[0] { return @choice[0] < rival.choice[0] }
  @choice > rival.choice
}

// Moves each hit later, and brings those that pass the end of the cycle round to its front.
fn moved_later(choice: [Int], distance: Int, steps: Int) -> List<Int> {
  proved require is_rising(choice, steps) and 0 <= distance < steps <= 1 << 48
  claim result == moved(choice, distance, steps)

  split = choice.partition_point(step => step + distance < steps)
  choice[split..].map(step => step + distance - steps)
    + choice[..split].map(step => step + distance)
}

fn sum_of_squares(choice: [Int], steps: Int) -> i128 {
  proved require is_rising(choice, steps) and steps <= 1 << 48
  claim result == squares_of(choice, steps)

  var total = i128(0), next = choice[0] + steps
  for hit, step in reverse choice {
    invariant next == step_of(choice, hit, steps) and total == squares_from(choice, hit, steps)
    invariant 0 <= total <= steps * (choice[0] + steps - next)

    distance = next - step
    total += i128(distance) * distance
    next = step
  }

  total
}

// Returns a pattern with hits on just these steps.
fn pattern_of(choice: [Int], steps: Int) -> Pattern {
  proved require steps > 0 and (choice.size == 0 or is_rising(choice, steps))
  claim result.steps() == steps and result.hits() == choice.size and result.hit_steps() == choice
  claim every step, cell in result.cells { cell == choice.has(step) }

  var cells = List.filled(steps, false)
  for step in choice { cells[step] = true }

  pattern = Pattern { cells }
  proof hits_are_the_choice(pattern, choice)
  pattern
}

// The number of free steps.
pub spec fn room_for(steps: Int, others: [Pattern], clearance: Int) -> Int {
  range_list(0, steps).count(step => is_free(step, steps, others, clearance))
}

// However long they play, each hit of one is more than `clearance` steps from each of the other's.
pub spec fn Pattern.stays_clear_of(self, other: Pattern, clearance: Int) -> Bool {
  every step: Int {
    every other_step: Int {
      if @sounds(step) and other.sounds(other_step) { (step - other_step).abs() > clearance }
    }
  }
}

// Each of its hits is on a free step.
pub spec fn Rhythm.is_free_of(self, others: [Pattern], clearance: Int) -> Bool {
  every step in 0..@steps {
    if @sounds(step) { is_free(step, @steps, others, clearance) }
  }
}
