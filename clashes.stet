// Counts the clashes between voices, which may have different lengths.
//
// A *round* is one time through a voice's own cycle. A step's *cost* is the number of clashes that
// a hit on it would have with the other voices, in all the rounds of a shared cycle.

part of evenbeats

// Returns the number of steps after which voices that start together first line up again.
pub fn shared_cycle(voices: [Pattern]) -> Int fails Problem {
  claim if succeeds { line_up_after(voices, result) }
  claim succeeds or fails :cycle_too_long
  claim every span: Int {
    if line_up_after(voices, span) { succeeds and result <= span and span % result == 0 }
  }

  claim never panics

  var cycle = 1
  for index, voice in voices {
    // The cycle suits the voices so far, and divides every span that suits them all.
    invariant line_up_after(voices[..index], cycle) and every span: Int {
      if line_up_after(voices, span) { span % cycle == 0 }
    }

    common = cycle.gcd(voice.steps())
    rounds = voice.steps() / common

    prove every span: Int {
      if line_up_after(voices, span) { span % (cycle * rounds) == 0 and span >= cycle * rounds }
    } by {
      common_multiple_is_multiple(span, cycle, voice.steps(), common)
    }

    cycle = cycle.checked_mul(rounds) else fail :cycle_too_long
  }

  cycle
}

// Counts the clashes in one shared cycle. Each pair of voices that hit on one step is a clash, so
// three on one step make three. The time depends on the voices' own lengths, and not on that cycle.
pub fn count_clashes(voices: [Pattern]) -> Int fails Problem {
  claim (shared_cycle(voices) succeeds) or fails :cycle_too_long
  claim if shared_cycle(voices) returns span {
    if succeeds {
      result == clashes_among(voices, span)
    } else {
      fails :too_many_clashes and clashes_among(voices, span) > Int.max_value()
    }
  }

  claim never panics

  span = shared_cycle(voices)

  // Voices of one length share their costs. With the longest first, working out the costs for the
  // next length takes just one pass over the voices so far.
  ordered = voices.sorted_by(voice => -voice.steps())
  proof order_keeps_clashes(ordered, voices, span)

  // The costs stay one voice behind: a voice is added to them only once the next is known to be as
  // long. Adding each at once would take up to twice as long for a few long voices of different
  // lengths, whose costs are never read again.
  var total = 0, costs = List<i128>()
  for index, voice in ordered {
    invariant total == clashes_among(ordered[..index], span)
    invariant index == 0
      or (costs.size == ordered[index - 1].cells.size
        and are_costs(costs, ordered[..index - 1], span))

    earlier = ordered[..index]
    if index > 0 and costs.size == voice.steps() {
      add_costs(edit costs, earlier[index - 1], earlier[..index - 1], span)
    } else {
      costs = step_costs(voice.steps(), earlier, span)
    }

    added = count_clashes_with(voice, earlier, costs, span)
    proof clashes_only_grow(ordered, index + 1, span)
    if added > Int.max_value() - total { fail :too_many_clashes }
    total += Int(added)
  }

  total
}

fn count_clashes_with(voice: Pattern, others: [Pattern], costs: [i128], span: Int) -> i128 {
  proved require line_up_after(others, span) and span % voice.cells.size == 0
  proved require costs.size == voice.cells.size and are_costs(costs, others, span)
  claim result == clashes_with(voice, others, span)

  var total = i128(0)
  for step, is_hit in voice.cells {
    invariant total == cost_of_hits(voice, step, 0, others, span / voice.cells.size)

    proof cost_fits(voice, step + 1, 0, others, span)
    if is_hit { total += costs[step] }
  }

  proof costs_add_up(voice, 0, voice, others, span)
  total
}

// Brings the others' costs up to date for one more voice, which has a step for each cost.
fn add_costs(edit costs: List<i128>, voice: Pattern, others: [Pattern], span: Int) {
  proved require span > 0 and costs.size == voice.cells.size and are_costs(costs, others, span)
  claim costs.size == voice.cells.size and are_costs(costs, others + [voice], span)

  steps = voice.steps()
  rounds = span / steps
  for step, is_hit in voice.cells {
    proof meets_itself_each_round(voice, step, rounds)
    proof step_cost_is_bounded(others, step, steps, rounds)
    if is_hit { costs[step] += rounds }
  }
}

// For each step of a voice that has this many, returns the clashes that a hit there would have
// with the others in `span` steps.
fn step_costs(steps: Size, others: [Pattern], span: Int) -> List<i128> {
  proved require steps > 0 and line_up_after(others, span) and span % steps == 0
  claim result.size == steps and are_costs(result, others, span)

  var costs = List.filled(steps, i128(0))
  for index, other in others {
    invariant costs.size == steps
    invariant every step in 0..steps { 0 <= costs[step] <= index * Int.max_value() }

    // These two line up after `rounds` of the voice, and that repeats to fill the span. In that
    // time a step meets each of the other's cells that's a multiple of `common` away, so only the
    // first few steps need counting.
    common = steps.gcd(other.steps())
    rounds = other.steps() / common
    proof common_multiple_is_multiple(span, steps, other.steps(), common)
    repeats = span / steps / rounds
    counts = List.filled_by(common, step => count_meetings(other, step, common, rounds))
    prove every step in 0..steps {
      counts[step % common] * repeats == meetings(other, step, steps, span / steps)
    } by {
      meetings_fold(other, step, steps, span, common)
    }

    costs = List.filled_by(steps, step => costs[step] + i128(counts[step % common]) * repeats)
  }

  costs
}

// Counts how many of the steps `first`, `first + stride` and so on are hits, for `rounds` of them.
fn count_meetings(other: Pattern, first: Int, stride: Int, rounds: Int) -> Int {
  require rounds >= 0
  proved require 0 <= first < stride and stride * rounds == other.cells.size
  claim result == meetings(other, first, stride, rounds)

  var count = 0
  for round in 0..rounds {
    if other.cells[first + round * stride] { count += 1 }
  }

  count
}

// After `span` steps, every voice is back at its start.
pub spec fn line_up_after(voices: [Pattern], span: Int) -> Bool {
  span > 0 and every voice in voices { span % voice.cells.size == 0 }
}

// How many of the first `span` steps are hits in both voices.
pub spec fn clashes_between(voice: Pattern, other: Pattern, span: Int) -> Int {
  range_list(0, span).count(step => voice.sounds(step) and other.sounds(step))
}

pub spec fn clashes_with(voice: Pattern, others: [Pattern], span: Int) -> Int {
  others.sum(other => clashes_between(voice, other, span))
}

// The clashes of every pair of voices.
pub spec fn clashes_among(voices: [Pattern], span: Int) -> Int {
  claim result >= 0

  last = voices.last() else return 0
  earlier = voices[..voices.size - 1]
  clashes_among(earlier, span) + clashes_with(last, earlier, span)
}
