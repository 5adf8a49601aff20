// Shows that a pattern's leads decide whether it's even.

part of evenbeats

spec fn Pattern.lead(self, step: Int) -> Int {
  length = step.floor_mod(@cells.size) + 1
  @hits_in(0, length) * @cells.size - length * @hit_count()
}

spec fn Pattern.has_leads(self, leads: [i128]) -> Bool {
  leads.size == @cells.size and every step in 0..leads.size { leads[step] == @lead(step) }
}

// The `length` steps that follow `after` are at least a whole hit from their exact share.
spec fn Pattern.is_lopsided(self, after: Int, length: Int) -> Bool {
  gain = @lead(after + length) - @lead(after)
  0 < length < @cells.size and (gain >= @cells.size or -gain >= @cells.size)
}

proof fn last_lead_is_zero(pattern: Pattern) { claim pattern.lead(-1) == 0 }

proof fn lead_advances(pattern: Pattern, step: Int) {
  claim pattern.lead(step)
    == pattern.lead(step - 1)
      - pattern.hits()
      + if pattern.sounds(step) { pattern.cells.size } else { 0 }

  steps = pattern.cells.size
  position = step.floor_mod(steps)
  position_moves(step, -1, steps)
  position_is(position, steps, 0, position)
  stretches_join(pattern, 0, position, 1)
  if position == 0 { last_lead_is_zero(pattern) }
}

// What the lead gains over a stretch is how far that stretch is above its exact share.
proof fn lead_gains(pattern: Pattern, after: Int, length: Int) {
  require length >= 0
  decreases length
  claim pattern.lead(after + length) - pattern.lead(after)
    == pattern.hits_in(after + 1, length) * pattern.cells.size - length * pattern.hits()

  if length > 0 {
    lead_gains(pattern, after, length - 1)
    lead_advances(pattern, after + length)
  }
}

// No lead is above the one at the rhythm's start, or a whole hit below it.
spec fn leads_are_close(pattern: Pattern, rhythm: Rhythm) -> Bool {
  rhythm.steps == pattern.cells.size
    and rhythm.hits == pattern.hits()
    and every at in 0..rhythm.steps {
      0 <= pattern.lead(rhythm.rotation) - pattern.lead(at) < rhythm.steps
    }
}

proof fn phase_is_lag(pattern: Pattern, rhythm: Rhythm, step: Int) {
  require leads_are_close(pattern, rhythm)
  claim rhythm.phase_at(step) == pattern.lead(rhythm.rotation) - pattern.lead(step)

  at = step.floor_mod(rhythm.steps)
  rhythm_repeats(rhythm, at, step.floor_div(rhythm.steps))
  position_is(at, rhythm.steps, 0, at)
  position_is(rhythm.rotation, rhythm.steps, 0, rhythm.rotation)
  position_is(
    (at - rhythm.rotation) * rhythm.hits,
    rhythm.steps,
    pattern.hits_in(0, at + 1) - pattern.hits_in(0, rhythm.rotation + 1),
    pattern.lead(rhythm.rotation) - pattern.lead(at),
  )
}

proof fn close_leads_are_even(pattern: Pattern, rhythm: Rhythm, step: Int) {
  require leads_are_close(pattern, rhythm)
  claim rhythm.sounds(step) == pattern.sounds(step)

  // The phase mirrors the lead before and after this step, so both must jump here or neither.
  phase_is_lag(pattern, rhythm, step)
  phase_is_lag(pattern, rhythm, step - 1)
  lead_advances(pattern, step)
}

// In a pattern that a rhythm plays, the lead falls by just as much as the phase rises.
proof fn lead_mirrors_phase(pattern: Pattern, rhythm: Rhythm, step: Int) {
  require rhythm.plays(pattern), step >= -1
  decreases step + 1
  claim pattern.lead(step) == rhythm.phase_at(-1) - rhythm.phase_at(step)

  if step >= 0 {
    lead_mirrors_phase(pattern, rhythm, step - 1)
    written_out(rhythm, pattern)
    agrees_forever(rhythm, pattern, step)
    lead_advances(pattern, step)
    phase_advances(rhythm, step)
  } else {
    last_lead_is_zero(pattern)
  }
}

// Every stretch of this length has between `fewest` and `most` hits.
spec fn Pattern.stays_between(self, length: Int, fewest: Int, most: Int) -> Bool {
  every start in 0..@cells.size { fewest <= @hits_in(start, length) <= most }
}

proof fn gain_is_bounded(pattern: Pattern, after: Int, length: Int, fewest: Int, most: Int) {
  require length >= 0, pattern.stays_between(length, fewest, most)
  claim fewest * pattern.cells.size
    <= pattern.lead(after + length) - pattern.lead(after) + length * pattern.hits()
    <= most * pattern.cells.size

  steps = pattern.cells.size
  start = (after + 1).floor_mod(steps)
  position_moves(after + 1, -1, steps)
  position_moves(after + 1, length - 1, steps)
  lead_gains(pattern, start - 1, length)
  scaling_keeps_order(fewest, pattern.hits_in(start, length), steps)
}

// If the stretches were all within one hit of a lopsided one, none could make up for it, so laying
// them end to end would never bring the lead back.
proof fn lead_never_returns(pattern: Pattern, after: Int, length: Int, fewest: Int, count: Int) {
  require pattern.is_lopsided(after, length),
    pattern.stays_between(length, fewest, fewest + 1),
    count >= 1
  decreases count
  claim if pattern.lead(after + length) > pattern.lead(after) {
    pattern.lead(after + count * length) > pattern.lead(after)
  } else {
    pattern.lead(after + count * length) < pattern.lead(after)
  }

  if count > 1 {
    lead_never_returns(pattern, after, length, fewest, count - 1)
    gain_is_bounded(pattern, after, length, fewest, fewest + 1)

    // The newest stretch is within one hit of the first, so it can't pull the other way.
    gain_is_bounded(pattern, after + (count - 1) * length, length, fewest, fewest + 1)
  }
}

proof fn lopsided_is_uneven(pattern: Pattern, after: Int, length: Int, fewest: Int, most: Int) {
  require pattern.is_lopsided(after, length), pattern.stays_between(length, fewest, most)
  claim most >= fewest + 2

  // As many stretches as there are steps make a whole number of cycles, so the lead is back.
  position_repeats(after, length, pattern.cells.size)
  if most < fewest + 2 {
    lead_never_returns(pattern, after, length, fewest, pattern.cells.size)
  }
}
