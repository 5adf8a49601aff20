// Placed voices that have a hit on a step of the caller's choice.
//
// Landing has calls and types of its own, since a new field of `Counts` or a new case of `Problem`
// would break the callers that take one apart or match on the other.

part of evenbeats

// The voice has no hits, its landing step isn't free, or a hit there would make it drift more. This
// holds the step as the caller wrote it.
pub data CannotLand { landing: Int }

CannotLand is Shown {
  fn text(self) -> Text {
    "none of the most even voices that fit has a hit on step {@landing}"
  }
}

// Returns a voice that drifts as little as `place_voice`'s, and has a hit on step `landing`. Of all
// such voices it has the least sum of squared distances between its hits, and then, counted from
// that step, the latest second hit, the latest third and so on.
pub fn land_voice(
  hits: Int,
  steps: Int,
  others: [Pattern],
  landing: Int,
  clearance: Int = 0,
) -> Pattern fails Problem | CannotLand {
  spec room = room_for(steps, others, clearance)
  claim if clearance < 0 { fails :negative_clearance }
  claim if clearance >= 0 and steps < 1 { fails :no_steps }
  claim if clearance >= 0 and steps >= 1 and not (0 <= hits <= room) {
    fails :does_not_fit(asked) and asked.hits == hits and asked.room == room
  }

  claim if clearance >= 0 and steps >= 1 and 0 <= hits <= room and fails {
    fails CannotLand(refusal)
      and refusal.landing == landing
      and cannot_land(hits, steps, others, landing, clearance)
  }

  claim if succeeds { result.sounds(landing) }
  claim if succeeds { result.steps() == steps and result.hits() == hits }
  claim if succeeds {
    every other in others { result.stays_clear_of(other, clearance) }
  }

  // No other choice of free steps drifts less, and none with that hit wins by the rules for ties.
  claim if succeeds {
    position = landing.floor_mod(steps)
    is_choice(result.hit_steps(), hits, steps, others, clearance) and every rival: [Int] {
      if is_choice(rival, hits, steps, others, clearance) {
        drift_of(result.hit_steps(), steps) <= drift_of(rival, steps)
          and if rival.has(position) {
            not is_better(
              counted_from(rival, position, steps),
              counted_from(result.hit_steps(), position, steps),
              steps,
            )
          }
      }
    }
  }

  // If any rotation of the basic rhythm fits, the voice is a basic rhythm.
  claim if succeeds {
    every rhythm: Rhythm {
      if rhythm.hits == hits and rhythm.steps == steps and rhythm.is_free_of(others, clearance) {
        any basic: Rhythm { basic.plays(result) }
      }
    }
  }

  claim terminates
  claim never panics

  one_repeat = checked_free_steps(hits, steps, others, clearance)
  start = landing.floor_mod(steps)
  if hits == 0 or not one_repeat.is_hit(start) { fail CannotLand { landing } }

  free = one_repeat.repeated_to(steps)
  choice = best_landing(start, hits, free)
  if not choice.has(start) { fail CannotLand { landing } }

  voice = pattern_of(choice, steps)
  proof voice_is_clear_and_even(voice, choice, free, others, clearance)
  voice
}

// Searches the cycle from step `start`, so that of the choices that drift least, any that have a
// hit there come first.
fn best_landing(start: Int, hits: Int, free: Pattern) -> List<Int> {
  proved require 0 < hits <= free.hit_count() and 0 <= start < free.cells.size
  claim free.offers(result, hits)
  claim every rival: [Int] {
    if free.offers(rival, hits) { lands_as_well(result, rival, start, free.cells.size) }
  }

  turned = free.rotated(-start)
  counted = best_choice(hits, turned, :first_hit)
  proof turning_back_keeps_the_best(free, turned, start, counted)
  moved_later(counted, start, free.steps())
}

// Each choice of free steps that has a hit on this step, if there are any, drifts more than
// another.
pub spec fn cannot_land(
  hits: Int,
  steps: Int,
  others: [Pattern],
  landing: Int,
  clearance: Int,
) -> Bool {
  every choice: [Int] {
    if is_choice(choice, hits, steps, others, clearance) and choice.has(landing.floor_mod(steps)) {
      any rival: [Int] {
        is_choice(rival, hits, steps, others, clearance)
          and drift_of(rival, steps) < drift_of(choice, steps)
      }
    }
  }
}
