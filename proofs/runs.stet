// Shows that `shorten` misses no shorter run, so that no shorter stretches are uneven.

part of evenbeats

spec fn Pattern.signed_lead(self, sign: Int, step: Int) -> Int {
  opaque

  sign * @lead(step)
}

// Before step `end`, the signed lead never gains a whole hit in fewer than `length` steps.
spec fn Pattern.has_no_shorter_run(self, sign: Int, length: Int, end: Int) -> Bool {
  opaque

  every last in 0..end {
    every after in max(0, last - length + 1)..last {
      @signed_lead(sign, last) - @signed_lead(sign, after) < @cells.size
    }
  }
}

// The candidates are steps before `end` with their signed leads, which rise. They stand in for
// every step between `spent` and `end`.
spec fn Pattern.has_candidates(
  self,
  candidates: [(Size, i128)],
  sign: Int,
  spent: Int,
  end: Int,
) -> Bool {
  opaque

  (every (step, lead) in candidates { step < end and lead == @signed_lead(sign, step) })
    and (every back in 0..candidates.size {
      every front in 0..back { candidates[front].1 < candidates[back].1 }
    })
    and every step in max(0, spent + 1)..end {
      has_stand_in(candidates, step, @signed_lead(sign, step))
    }
}

// Some candidate is at least as late as this step, with a lead that's at least as low.
spec fn has_stand_in(candidates: [(Size, i128)], step: Int, lead: Int) -> Bool {
  any at in 0..candidates.size { candidates[at].0 >= step and candidates[at].1 <= lead }
}

// Once a run has followed the first candidate, no shorter one can follow it or an earlier step.
proof fn front_is_spent(
  pattern: Pattern,
  candidates: [(Size, i128)],
  sign: Int,
  length: Int,
  end: Int,
) {
  require candidates.size > 0, pattern.has_candidates(candidates, sign, end - length, end)
  claim candidates[0].0 < end and candidates[0].1 == sign * pattern.lead(candidates[0].0)
  claim pattern.has_candidates(candidates[1..], sign, max(end - length, candidates[0].0), end)
}

// The first candidate has the lowest lead, so if no run follows it, none follows the others.
proof fn no_run_ends_here(
  pattern: Pattern,
  candidates: [(Size, i128)],
  sign: Int,
  length: Int,
  length_before: Int,
  end: Int,
) {
  require length <= length_before, pattern.has_no_shorter_run(sign, length_before, end)
  require pattern.has_candidates(candidates, sign, end - length, end)
  require candidates.size == 0
    or pattern.signed_lead(sign, end) - candidates[0].1 < pattern.cells.size
  claim pattern.has_no_shorter_run(sign, length, end + 1)
}

// The newest step stands in for the candidates that it pushes out, and so for all that they did.
proof fn back_is_replaced(
  pattern: Pattern,
  candidates: [(Size, i128)],
  kept: Int,
  newest: (Size, i128),
  sign: Int,
  spent: Int,
) {
  require pattern.has_candidates(candidates, sign, spent, newest.0)
  require newest.1 == pattern.signed_lead(sign, newest.0)
  require 0 <= kept <= candidates.size, kept == 0 or candidates[kept - 1].1 < newest.1
  require every at in kept..candidates.size { candidates[at].1 >= newest.1 }
  claim pattern.has_candidates(candidates[..kept] + [newest], sign, spent + 1, newest.0 + 1)
}

// Stretches that are each less than a hit from their share can't be two hits apart.
proof fn steady_is_even(pattern: Pattern, length: Int, rising: Int, falling: Int) {
  require 0 <= length < falling <= rising
  require pattern.has_no_shorter_run(1, rising, pattern.cells.size + length)
  require pattern.has_no_shorter_run(-1, falling, pattern.cells.size + length)
  claim pattern.is_even_at(length)

  steps = pattern.cells.size
  prove every start in 0..steps {
    -steps < pattern.hits_in(start, length) * steps - length * pattern.hits() < steps
  } by {
    after = (start - 1).floor_mod(steps)
    prove pattern.signed_lead(1, after + length) - pattern.signed_lead(1, after) < steps
    prove pattern.signed_lead(-1, after + length) - pattern.signed_lead(-1, after) < steps
    prove -steps < pattern.lead(after + length) - pattern.lead(after) < steps
    position_moves(start - 1, length, steps)
    lead_gains(pattern, start - 1, length)
  }
}
