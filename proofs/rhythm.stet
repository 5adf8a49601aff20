// Lemmas about basic rhythms.

part of evenbeats

// Each step adds `hits` to the phase, which wraps exactly when that step is a hit.
proof fn phase_advances(rhythm: Rhythm, step: Int) {
  claim rhythm.phase_at(step)
    == rhythm.phase_at(step - 1) + rhythm.hits - if rhythm.sounds(step) { rhythm.steps } else { 0 }
}

// A stretch is less than one hit from its exact share, and the phases at its ends say how far.
proof fn stretch_has_its_share(rhythm: Rhythm, start: Int, length: Int) {
  require length >= 0
  decreases length
  claim rhythm.hits_in(start, length) * rhythm.steps
    == length * rhythm.hits + rhythm.phase_at(start - 1) - rhythm.phase_at(start + length - 1)

  if length > 0 {
    stretch_has_its_share(rhythm, start, length - 1)
    phase_advances(rhythm, start + length - 1)
  }
}

proof fn waits_for_the_wrap(rhythm: Rhythm, from: Int, wait: Int) {
  require rhythm.hits > 0
  require if rhythm.sounds(from) {
    wait == 0
  } else {
    (wait - 1) * rhythm.hits < rhythm.steps - rhythm.phase_at(from) <= wait * rhythm.hits
  }

  claim wait >= 0 and rhythm.sounds(from + wait)
  claim every step in from..from + wait { not rhythm.sounds(step) }
}

proof fn rhythm_repeats(rhythm: Rhythm, step: Int, cycles: Int) {
  claim rhythm.phase_at(step + cycles * rhythm.steps) == rhythm.phase_at(step)
}
