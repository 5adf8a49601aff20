// Recognizes a pattern that's already even, or shows where it isn't.
//
// It all rests on a step's *lead*, which is how far the hits up to and including that step are
// ahead of a perfectly steady rate. To keep it whole, a hit is worth as much as the cycle has
// steps. A pattern is even exactly if no two leads are a whole hit apart.

part of evenbeats

pub type Recognition = even(Rhythm) | uneven(Imbalance)

// Two stretches of `length` steps that differ by two hits or more. Either may run on past the end
// of the cycle, into the next one.
pub data Imbalance { length: Int, fuller: Stretch, emptier: Stretch }

pub data Stretch { start: Int, hits: Int }

// Returns the rhythm that plays this pattern, with the smallest rotation that does. If there's
// none, it returns the shortest two stretches that show why. It takes linear time.
pub fn Pattern.recognize(self) -> Recognition {
  claim if result is :even(rhythm) {
    rhythm.steps == @steps()
      and rhythm.hits == @hits()
      and every step: Int { rhythm.sounds(step) == @sounds(step) }
  }

  // If any rhythm plays this pattern, it's recognized, and no smaller rotation would have fitted.
  claim every other: Rhythm {
    if other.plays(self) {
      result is :even(rhythm) and rhythm.rotation <= other.rotation
    }
  }

  claim if result is :uneven(imbalance) { imbalance.is_found_in(self) }

  leads = @leads()
  ahead = leads.find_max_by(lead => lead) else panic("a pattern has at least one step")
  behind = leads.find_min_by(lead => lead) else panic("a pattern has at least one step")
  prove every other: Rhythm {
    if other.plays(self) {
      leads[ahead] - leads[behind] < @steps() and ahead <= other.rotation
    }
  } by {
    lead_mirrors_phase(self, other, ahead)
    lead_mirrors_phase(self, other, behind)
    lead_mirrors_phase(self, other, other.rotation)
  }

  if leads[ahead] - leads[behind] < @steps() {
    // The hit that's furthest ahead is the one that's exactly on time, so the rhythm starts there.
    rhythm = Rhythm { hits: @hits(), steps: @steps(), rotation: ahead }
    prove every step: Int { rhythm.sounds(step) == @sounds(step) } by {
      close_leads_are_even(self, rhythm, step)
    }

    return :even(rhythm)
  }

  known = Run { after: behind, length: (ahead - behind).floor_mod(@steps()) }
  proof position_moves(ahead - behind, behind, @steps())
  crowded = @shorten(known, leads, sign: 1)
  shortest = @shorten(crowded, leads, sign: -1)
  imbalance = @extremes(shortest.length)
  proof lopsided_is_uneven(
    self, shortest.after, shortest.length, imbalance.emptier.hits, imbalance.fuller.hits,
  )
  :uneven(imbalance)
}

// The `length` steps that follow the step `after`.
data Run { after: Int, length: Int }

// Returns the shortest run over which the lead gains a whole hit, or loses one if `sign` is -1.
// If none is shorter than `known`, it returns that.
fn Pattern.shorten(self, known: Run, leads: [i128], sign: Int) -> Run {
  proved require (sign == 1 or sign == -1)
    and @has_leads(leads)
    and @is_lopsided(known.after, known.length)
  claim @is_lopsided(result.after, result.length)

  steps = @steps()
  var shortest = known

  // These are the steps that a shorter run could still follow. Their signed leads rise from front
  // to back, since a later step with a lead as low is always the better choice.
  var candidates = Deque<(Size, i128)>()
  for end in 0..steps + known.length {
    invariant @is_lopsided(shortest.after, shortest.length)
    invariant every (after, lead) in candidates { after < end and lead == sign * @lead(after) }

    end_lead = sign * leads[end % steps]
    proof position_moves(end, 0, steps)
    while candidates.first() is some((after, lead)) and end_lead - lead >= steps {
      if end - after < shortest.length { shortest = Run { after, length: end - after } }
      _ = candidates.pop_front()
    }

    while candidates.last() is some((_, lead)) and lead >= end_lead { _ = candidates.pop_back() }
    candidates.push_back((end, end_lead))
  }

  shortest
}

fn Pattern.leads(self) -> List<i128> {
  claim @has_leads(result)

  hits = @hits()
  var leads = List<i128>(), lead = i128(0)
  proof last_lead_is_zero(self)
  for step, is_hit in @cells {
    invariant leads.size == step and lead == @lead(step - 1)
    invariant every done in 0..step { leads[done] == @lead(done) }

    proof lead_advances(self, step)
    lead += (if is_hit { @steps() } else { 0 }) - hits
    leads.push(lead)
  }

  leads
}

// Returns the first of the fullest stretches of this length, and the first of the emptiest.
fn Pattern.extremes(self, length: Int) -> Imbalance {
  require 0 <= length <= @steps()
  claim result.length == length
  claim result.fuller.is_found_in(self, length) and result.emptier.is_found_in(self, length)
  claim every start in 0..@steps() {
    result.emptier.hits <= @hits_in(start, length) <= result.fuller.hits
  }

  proof first_cycle_is_the_cells(self, length)
  var hits: Int = @cells[..length].count(cell => cell)
  var fuller = Stretch { start: 0, hits }, emptier = fuller
  for start in 1..@steps() {
    invariant hits == @hits_in(start - 1, length)

    proof stretch_slides(self, start - 1, length)
    hits += Int(@is_hit(start - 1 + length)) - Int(@is_hit(start - 1))
    if hits > fuller.hits { fuller = Stretch { start, hits } }
    if hits < emptier.hits { emptier = Stretch { start, hits } }
  }

  Imbalance { length, fuller, emptier }
}

// One cycle of the rhythm is exactly the pattern.
pub spec fn Rhythm.plays(self, pattern: Pattern) -> Bool {
  @steps == pattern.cells.size and every at in 0..@steps { pattern.cells[at] == @sounds(at) }
}

pub spec fn Imbalance.is_found_in(self, pattern: Pattern) -> Bool {
  0 < @length < pattern.cells.size
    and @fuller.is_found_in(pattern, @length)
    and @emptier.is_found_in(pattern, @length)
    and @fuller.hits >= @emptier.hits + 2
}

pub spec fn Stretch.is_found_in(self, pattern: Pattern, length: Int) -> Bool {
  0 <= @start < pattern.cells.size and @hits == pattern.hits_in(@start, length)
}
