// Placed voices that have a hit on a step of the caller's choice.
//
// These have calls and types of their own, since a new field of `Counts` or a new case of `Problem`
// would break the callers that take one apart or match on the other.

part of evenbeats

// The voice has no hits, its landing step isn't free, or a hit there would make it drift more. This
// holds the step as the caller wrote it.
pub data CannotLand { landing: Int }

CannotLand is Shown {
  fn text(self) -> Text {
    "none of the most even voices that fit has a hit on step {@landing}"
  }
}

// Returns a voice that drifts as little as `place_voice`'s, and has a hit on step `landing`. Of all
// such voices it has the least sum of squared distances between its hits, and then, counted from
// that step, the latest second hit, the latest third and so on.
pub fn land_voice(
  hits: Int,
  steps: Int,
  others: [Pattern],
  landing: Int,
  clearance: Int = 0,
) -> Pattern fails Problem | CannotLand {
  free = checked_free_steps(hits, steps, others, clearance)
  if hits == 0 or not free.is_hit(landing) { fail CannotLand { landing } }

  // The cycle is searched from the landing step, so a choice that has a hit there comes first.
  start = landing.floor_mod(steps)
  counted = best_choice(hits, free.rotated(-start), :first_hit)
  if counted[0] != 0 { fail CannotLand { landing } }
  pattern_of(moved_later(counted, start, steps), steps)
}

// A voice that's yet to be placed, with a landing step or none.
pub data Request { hits: Int, steps: Int, landing: Int? = none }

// Returns a voice for each request. Each is placed around the others and the voices before it,
// which don't keep its landing step free.
pub fn land_voices(requests: [Request], others: [Pattern], clearance: Int = 0) -> List<Pattern>
    fails Problem | CannotLand {
  if clearance < 0 { fail :negative_clearance }

  var voices = List<Pattern>(), taken = copy others
  for request in requests {
    voice = request.place(taken, clearance)
    taken.push(voice)
    voices.push(voice)
  }

  voices
}

fn Request.place(self, others: [Pattern], clearance: Int) -> Pattern fails Problem | CannotLand {
  if @landing is some(step) {
    land_voice(@hits, @steps, others, step, clearance)
  } else {
    place_voice(@hits, @steps, others, clearance)
  }
}
