// Recognizes a pattern that's already even, or shows where it isn't.
//
// It all rests on a step's *lead*, which is how far the hits up to and including that step are
// ahead of a perfectly steady rate. To keep it whole, a hit is worth as much as the cycle has
// steps. A pattern is even exactly if no two leads are a whole hit apart.

part of evenbeats

pub type Recognition = even(Rhythm) | uneven(Imbalance)

// Two stretches of `length` steps that differ by two hits or more. Either may run on past the end
// of the cycle, into the next one.
pub data Imbalance { length: Int, fuller: Stretch, emptier: Stretch }

pub data Stretch { start: Int, hits: Int }

// Returns the rhythm that plays this pattern, with the smallest rotation that does. If there's
// none, it returns the shortest two stretches that show why. It takes linear time.
pub fn Pattern.recognize(self) -> Recognition {
  claim if result is :even(rhythm) {
    rhythm.steps == @steps()
      and rhythm.hits == @hits()
      and every step: Int { rhythm.sounds(step) == @sounds(step) }
  }

  // If any rhythm plays this pattern, it's recognized, and no smaller rotation would have fitted.
  claim every other: Rhythm {
    if other.plays(self) {
      result is :even(rhythm) and rhythm.rotation <= other.rotation
    }
  }

  claim if result is :uneven(imbalance) { imbalance.is_found_in(self) }
  claim if result is :uneven(imbalance) { imbalance.has_first_extremes(self, @steps()) }

  // No two shorter stretches would have shown it.
  claim if result is :uneven(imbalance) {
    every length in 0..imbalance.length { @is_even_at(length) }
  }

  claim never panics

  leads = @leads()
  ahead = leads.find_max_by(lead => lead) else panic("a pattern has at least one step")
  behind = leads.find_min_by(lead => lead) else panic("a pattern has at least one step")
  prove every other: Rhythm {
    if other.plays(self) {
      leads[ahead] - leads[behind] < @steps() and ahead <= other.rotation
    }
  } by {
    lead_mirrors_phase(self, other, ahead)
    lead_mirrors_phase(self, other, behind)
    lead_mirrors_phase(self, other, other.rotation)
  }

  if leads[ahead] - leads[behind] < @steps() {
    // The hit that's furthest ahead is the one that's exactly on time, so the rhythm starts there.
    rhythm = Rhythm { hits: @hits(), steps: @steps(), rotation: ahead }
    prove every step: Int { rhythm.sounds(step) == @sounds(step) } by {
      close_leads_are_even(self, rhythm, step)
    }

    return :even(rhythm)
  }

  known = Run { after: behind, length: (ahead - behind).floor_mod(@steps()) }
  proof position_moves(ahead - behind, behind, @steps())
  crowded = @shorten(known, leads, sign: 1)
  shortest = @shorten(crowded, leads, sign: -1)
  imbalance = @extremes(shortest.length)
  proof lopsided_is_uneven(
    self, shortest.after, shortest.length, imbalance.emptier.hits, imbalance.fuller.hits,
  )
  prove every length in 0..shortest.length { @is_even_at(length) } by {
    steady_is_even(self, length, crowded.length, shortest.length)
  }

  :uneven(imbalance)
}

// The `length` steps that follow the step `after`.
data Run { after: Int, length: Int }

// Returns the shortest run over which the lead gains a whole hit, or loses one if `sign` is -1.
// If none is shorter than `known`, it returns that.
fn Pattern.shorten(self, known: Run, leads: [i128], sign: Int) -> Run {
  proved require (sign == 1 or sign == -1)
    and @has_leads(leads)
    and @is_lopsided(known.after, known.length)
  claim @is_lopsided(result.after, result.length) and result.length <= known.length
  claim @has_no_shorter_run(sign, result.length, @steps() + known.length)

  steps = @steps()
  var shortest = known

  // These are the steps that a shorter run could still follow. Their signed leads rise from front
  // to back, since a later step with a lead as low is always the better choice.
  var candidates = Deque<(Size, i128)>()
  for end in 0..steps + known.length {
    invariant @is_lopsided(shortest.after, shortest.length) and shortest.length <= known.length
    invariant @has_no_shorter_run(sign, shortest.length, end)
    invariant @has_candidates(candidates.items(), sign, end - shortest.length, end)

    end_lead = sign * leads[end % steps]
    proof position_moves(end, 0, steps)
    prove end_lead == @signed_lead(sign, end)
    prove every step in 0..=end {
      -i128.max_value() <= 2 * @signed_lead(sign, step) <= i128.max_value()
    }

    spec length_before = shortest.length
    while candidates.first() is some((after, lead)) and end_lead - lead >= steps {
      invariant @is_lopsided(shortest.after, shortest.length) and shortest.length <= length_before
      invariant @has_candidates(candidates.items(), sign, end - shortest.length, end)

      proof front_is_spent(self, candidates.items(), sign, shortest.length, end)
      if end - after < shortest.length { shortest = Run { after, length: end - after } }
      _ = candidates.pop_front()
    }

    spec all = candidates.items()

    // Any shorter run that ends on this step has now been found.
    proof no_run_ends_here(self, all, sign, shortest.length, length_before, end)
    while candidates.last() is some((_, lead)) and lead >= end_lead {
      invariant candidates.size <= all.size and candidates.items() == all[..candidates.size]

      // Only candidates that are no better than this step are dropped.
      invariant every at in candidates.size..all.size { all[at].1 >= end_lead }

      _ = candidates.pop_back()
    }

    // So nothing is lost when this step takes their place.
    proof back_is_replaced(self, all, candidates.size, (end, end_lead), sign, end - shortest.length)
    candidates.push_back((end, end_lead))
  }

  shortest
}

fn Pattern.leads(self) -> List<i128> {
  claim @has_leads(result)

  hits = @hits()
  var leads = List<i128>(), lead = i128(0)

  // The lead before step 0 is the one at the end of a cycle.
  proof last_lead_is_zero(self)
  for step, is_hit in @cells {
    invariant leads.size == step and lead == @lead(step - 1)
    invariant every done in 0..step { leads[done] == @lead(done) }

    proof lead_advances(self, step)
    lead += (if is_hit { @steps() } else { 0 }) - hits
    leads.push(lead)
  }

  leads
}

// Returns the first of the fullest stretches of this length, and the first of the emptiest.
fn Pattern.extremes(self, length: Int) -> Imbalance {
  require 0 <= length <= @steps()
  claim result.length == length
  claim result.fuller.is_found_in(self, length) and result.emptier.is_found_in(self, length)
  claim result.has_first_extremes(self, @steps())

  proof first_cycle_is_the_cells(self, length)
  var hits: Int = @cells[..length].count(cell => cell)
  var fuller = Stretch { start: 0, hits }, emptier = fuller
  for start in 1..@steps() {
    invariant hits == @hits_in(start - 1, length)
    invariant fuller.start < start and emptier.start < start

    proof stretch_slides(self, start - 1, length)
    hits += Int(@is_hit(start - 1 + length)) - Int(@is_hit(start - 1))
    if hits > fuller.hits { fuller = Stretch { start, hits } }
    if hits < emptier.hits { emptier = Stretch { start, hits } }
  }

  Imbalance { length, fuller, emptier }
}

// One cycle of the rhythm is exactly the pattern.
pub spec fn Rhythm.plays(self, pattern: Pattern) -> Bool {
  @steps == pattern.cells.size and every at in 0..@steps { pattern.cells[at] == @sounds(at) }
}

pub spec fn Imbalance.is_found_in(self, pattern: Pattern) -> Bool {
  0 < @length < pattern.cells.size
    and @fuller.is_found_in(pattern, @length)
    and @emptier.is_found_in(pattern, @length)
    and @fuller.hits >= @emptier.hits + 2
}

pub spec fn Stretch.is_found_in(self, pattern: Pattern, length: Int) -> Bool {
  0 <= @start < pattern.cells.size and @hits == pattern.hits_in(@start, length)
}

// Of the stretches that start before step `end`, these are the first fullest and the first
// emptiest.
pub spec fn Imbalance.has_first_extremes(self, pattern: Pattern, end: Int) -> Bool {
  every start in 0..end {
    @emptier.hits + Int(start < @emptier.start)
      <= pattern.hits_in(start, @length)
      <= @fuller.hits - Int(start < @fuller.start)
  }
}

// Any two stretches of this length differ by at most one hit.
pub spec fn Pattern.is_even_at(self, length: Int) -> Bool {
  every first in 0..@cells.size {
    every second in 0..@cells.size { @hits_in(first, length) - @hits_in(second, length) <= 1 }
  }
}
