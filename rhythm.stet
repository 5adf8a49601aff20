// Basic rhythms, which are worked out from their counts.

part of evenbeats

// A basic, or Euclidean, rhythm. It stores only its counts, so its cycle can be of any length.
pub type Rhythm { pub readonly hits: Int, pub readonly steps: Int, pub readonly rotation: Int }
  where 0 <= hits <= steps and 0 <= rotation < steps

// Spreads `hits` over a cycle of `steps`. If there are any, one of them is on step `rotation`.
pub fn Rhythm.new(hits: Int, steps: Int, rotation: Int = 0) -> Rhythm fails Problem {
  claim succeeds == (steps >= 1 and 0 <= hits <= steps)
  claim if succeeds {
    result.hits == hits and result.steps == steps and result.rotation == rotation.floor_mod(steps)
  }

  claim if steps < 1 { fails :no_steps }
  claim if steps >= 1 and fails {
    fails :does_not_fit(asked) and asked.hits == hits and asked.room == steps
  }

  claim never panics

  if steps < 1 { fail :no_steps }
  check_fit(hits, steps)
  Rhythm { hits, steps, rotation: rotation.floor_mod(steps) }
}

Rhythm is Shown {
  fn text(self) -> Text {
    if @rotation == 0 {
      "{@hits} in {@steps}"
    } else {
      "{@hits} in {@steps}, rotated by {@rotation}"
    }
  }
}

pub fn Rhythm.is_hit(self, step: Int) -> Bool {
  claim result == @sounds(step)
  claim never panics

  @phase(step) < @hits
}

// Returns the first hit on or after step `from`, in constant time, or none if there are no hits.
// It fails only if that step is too large for an Int.
pub fn Rhythm.next_hit(self, from: Int) -> Int? fails Problem {
  claim if succeeds { (result is none) == (@hits == 0) }
  claim if succeeds and result is some(hit) {
    hit >= from and @sounds(hit) and every step in from..hit { not @sounds(step) }
  }

  claim if fails {
    fails :past_last_step
      and @hits > 0
      and every step in from..=Int.max_value() { not @sounds(step) }
  }

  claim never panics

  if @hits == 0 { return none }
  phase = @phase(from)
  wait = if phase < @hits { 0 } else { (@steps - phase).ceil_div(@hits) }
  proof waits_for_the_wrap(self, from, wait)
  step_after(from, wait)
}

// Think of a counter that gains `hits` on each step and wraps at `steps`. A step is a hit if the
// counter has just wrapped. This returns the counter, and its product needs 128 bits.
fn Rhythm.phase(self, step: Int) -> Int {
  claim result == @phase_at(step)

  Int(((i128(step) - @rotation) * @hits).floor_mod(@steps))
}

spec fn Rhythm.phase_at(self, step: Int) -> Int { ((step - @rotation) * @hits).floor_mod(@steps) }

// What `is_hit` answers, for a step of any size.
pub spec fn Rhythm.sounds(self, step: Int) -> Bool { @phase_at(step) < @hits }

// The number of hits in the stretch of `length` steps that begins at `start`.
pub spec fn Rhythm.hits_in(self, start: Int, length: Int) -> Int {
  range_list(start, start + length).count(step => @sounds(step))
}

// A cycle holds exactly the requested number of hits, wherever it's taken to start.
pub proof fn cycle_has_its_hits(rhythm: Rhythm, start: Int) {
  claim rhythm.hits_in(start, rhythm.steps) == rhythm.hits

  stretch_has_its_share(rhythm, start, rhythm.steps)
}

// Any two equally long stretches differ by at most one hit.
pub proof fn stretches_are_even(rhythm: Rhythm, first: Int, second: Int, length: Int) {
  require length >= 0
  claim -1 <= rhythm.hits_in(first, length) - rhythm.hits_in(second, length) <= 1

  stretch_has_its_share(rhythm, first, length)
  stretch_has_its_share(rhythm, second, length)
}

// Where a hit belongs: on its exact time, or the first step after it. Hit 0 is on step `rotation`.
pub spec fn Rhythm.step_of_hit(self, number: Int) -> Int {
  require @hits > 0

  @rotation + (number * @steps).ceil_div(@hits)
}

// `sounds` uses the same counter as the code, so these two say where the hits are without it.
pub proof fn each_hit_is_on_time(rhythm: Rhythm, number: Int) {
  require rhythm.hits > 0
  claim rhythm.sounds(rhythm.step_of_hit(number))
}

pub proof fn no_other_step_is_a_hit(rhythm: Rhythm, step: Int) {
  require rhythm.sounds(step)

  spec last_due = ((step - rhythm.rotation) * rhythm.hits).floor_div(rhythm.steps)
  claim rhythm.hits > 0 and step == rhythm.step_of_hit(last_due)
}
