// Lists of voices, which are placed in turn, with a landing step or without.

part of evenbeats

// The size of a voice that's yet to be placed.
pub data Counts { hits: Int, steps: Int }

// Returns a voice for each of the counts. Each is placed around the others and the voices before
// it, which never move to make room for it.
pub fn place_voices(counts: [Counts], others: [Pattern], clearance: Int = 0) -> List<Pattern>
    fails Problem {
  claim if clearance < 0 { fails :negative_clearance }

  // Each voice is what `place_voice` gives, around the others and those before it.
  claim if succeeds {
    result.size == counts.size and are_placed(result, counts, others, clearance)
  }

  claim if succeeds {
    every index, voice in result {
      voice.hits() == counts[index].hits
        and voice.steps() == counts[index].steps
        and (every other in others { voice.stays_clear_of(other, clearance) })
        and every earlier in 0..index { voice.stays_clear_of(result[earlier], clearance) }
    }
  }

  // Any other refusal is of the first voice that can't be placed, with the room that was left.
  claim if clearance >= 0 and fails {
    any earlier: [Pattern] {
      earlier.size < counts.size and are_placed(earlier, counts, others, clearance) and {
        wanted = counts[earlier.size]
        room = room_for(wanted.steps, others + earlier, clearance)
        if wanted.steps < 1 {
          fails :no_steps
        } else {
          not (0 <= wanted.hits <= room)
            and fails :does_not_fit(asked)
            and asked.hits == wanted.hits
            and asked.room == room
        }
      }
    }
  }

  claim terminates
  claim never panics

  requests = counts.map(wanted => Request { hits: wanted.hits, steps: wanted.steps })
  land_voices(requests, others, clearance) catch CannotLand(_) { never }
}

// These are the voices for the first of the counts.
pub spec fn are_placed(
  voices: [Pattern],
  counts: [Counts],
  others: [Pattern],
  clearance: Int,
) -> Bool {
  voices.size <= counts.size
    and others.size + voices.size <= Size.max_items()
    and every index, voice in voices {
      place_voice(
        counts[index].hits,
        counts[index].steps,
        others + voices[..index],
        clearance,
      ) returns placed and voice == placed
    }
}

// A voice that's yet to be placed, with a landing step or none.
pub data Request { hits: Int, steps: Int, landing: Int? = none }

// Returns a voice for each request. Each is placed around the others and the voices before it,
// which don't keep its landing step free.
pub fn land_voices(requests: [Request], others: [Pattern], clearance: Int = 0) -> List<Pattern>
    fails Problem | CannotLand {
  claim if clearance < 0 { fails :negative_clearance }

  // Each voice is what its own call gives, around the others and those before it.
  claim if succeeds {
    result.size == requests.size and are_landed(result, requests, others, clearance)
  }

  claim if succeeds {
    every index, voice in result {
      voice.hits() == requests[index].hits
        and voice.steps() == requests[index].steps
        and (if requests[index].landing is some(step) { voice.sounds(step) })
        and (every other in others { voice.stays_clear_of(other, clearance) })
        and every earlier in 0..index { voice.stays_clear_of(result[earlier], clearance) }
    }
  }

  // Any other refusal is of the first voice that can't be placed, for that voice's own reason.
  claim if clearance >= 0 and fails {
    any earlier: [Pattern] {
      earlier.size < requests.size and are_landed(earlier, requests, others, clearance) and {
        wanted = requests[earlier.size]
        room = room_for(wanted.steps, others + earlier, clearance)
        if wanted.steps < 1 {
          fails :no_steps
        } else if not (0 <= wanted.hits <= room) {
          fails :does_not_fit(asked) and asked.hits == wanted.hits and asked.room == room
        } else {
          fails CannotLand(refusal)
            and wanted.landing == refusal.landing
            and cannot_land(wanted.hits, wanted.steps, others + earlier, refusal.landing, clearance)
        }
      }
    }
  }

  claim terminates
  claim never panics

  if clearance < 0 { fail :negative_clearance }

  var taken = copy others
  spec var voices: [Pattern] = []
  for index, request in requests {
    invariant voices.size == index and taken == others + voices
    invariant are_landed(voices, requests, others, clearance)

    voice = request.place(taken, clearance)
    spec voices = voices + [voice]
    taken.push(voice)
  }

  taken.split_off(others.size)
}

fn Request.place(self, others: [Pattern], clearance: Int) -> Pattern fails Problem | CannotLand {
  if @landing is some(step) {
    land_voice(@hits, @steps, others, step, clearance)
  } else {
    place_voice(@hits, @steps, others, clearance)
  }
}

// These are the voices for the first of the requests.
pub spec fn are_landed(
  voices: [Pattern],
  requests: [Request],
  others: [Pattern],
  clearance: Int,
) -> Bool {
  voices.size <= requests.size
    and others.size + voices.size <= Size.max_items()
    and every index, voice in voices {
      wanted = requests[index]
      taken = others + voices[..index]
      if wanted.landing is some(step) {
        land_voice(wanted.hits, wanted.steps, taken, step, clearance) returns landed
          and voice == landed
      } else {
        place_voice(wanted.hits, wanted.steps, taken, clearance) returns placed and voice == placed
      }
    }
}
