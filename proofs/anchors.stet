// Shows that the anchors which are searched are enough to find the best of all choices.

part of evenbeats

spec fn Pattern.has_candidate(self, candidate: Candidate, hits: Int, drift: Int) -> Bool {
  @offers(candidate.choice, hits)
    and drift_of(candidate.choice, @cells.size) == drift
    and candidate.squares == squares_of(candidate.choice, @cells.size)
}

spec fn Pattern.has_drifts(self, drifts: [i128?], waits: [Int], hits: Int) -> Bool {
  drifts.size == @cells.size and @has_waits(waits) and every anchor, drift in drifts {
    is_least_drift(drift, waits[anchor..anchor + @cells.size], hits)
  }
}

spec fn is_least_of(drifts: [i128?], least: Int) -> Bool {
  (any drift in drifts { drift is some(amount) and amount == least }) and every drift in drifts {
    if drift is some(amount) { amount >= least }
  }
}

spec fn is_searched(anchor: Int, drifts: [i128?], waits: [Int], hits: Int, least: Int) -> Bool {
  0 <= anchor < drifts.size
    and drifts[anchor] is some(amount)
    and amount == least
    and not can_move_on(anchor, waits, hits, least)
}

// The next free step is within the drift of this anchor, and before the next hit is due.
spec fn can_move_on(anchor: Int, waits: [Int], hits: Int, drift: Int) -> Bool {
  0 <= anchor < waits.size - 1 and {
    distance = waits[anchor + 1] + 1
    is_short_move(distance, hits, waits.size / 2, drift) and waits.get(anchor + distance) == 0
  }
}

spec fn is_short_move(distance: Int, hits: Int, steps: Int, drift: Int) -> Bool {
  distance > 0 and distance * hits <= drift and distance * hits < steps
}

spec fn Pattern.has_none_below(self, least: Int, hits: Int) -> Bool {
  opaque

  every choice: [Int] {
    if @offers(choice, hits) { drift_of(choice, @cells.size) >= least }
  }
}

proof fn anchor_drifts_no_more(
  free: Pattern,
  drifts: [i128?],
  waits: [Int],
  choice: [Int],
  hit: Int,
) {
  spec steps = free.cells.size

  require free.offers(choice, choice.size), free.has_drifts(drifts, waits, choice.size)
  require is_anchored(choice, hit, steps, drift_of(choice, steps))

  claim drifts[choice[hit]] is some(amount) and amount <= drift_of(choice, steps)

  lap = waits[choice[hit]..choice[hit] + steps]
  choice_is_a_tour(free, lap, choice, hit, drift_of(choice, steps))
  moving_keeps_shape(choice, steps - choice[hit], steps)
  prove is_least_drift(drifts[choice[hit]], lap, choice.size)
  prove is_tour(seen_from(choice, hit, steps), lap, choice.size)
}

proof fn some_anchor_has_a_drift(free: Pattern, drifts: [i128?], waits: [Int], hits: Int) {
  require 0 < hits <= free.hits(), free.has_drifts(drifts, waits, hits)
  claim any drift in drifts { drift is not none }

  hits_are_listed(free, free.cells.size)
  choice = free.hit_steps()[..hits]
  anchor_drifts_no_more(free, drifts, waits, choice, earliest_hit(choice, hits, free.cells.size))
}

// Moves each of a tour's anchors later by its own distance.
spec fn nudged(tour: [Int], distances: [Int], steps: Int) -> [Int] {
  require distances.size == tour.size

  range_list(0, tour.size).map(hit => {
    tour[hit] + if offset(tour, hit, steps) == 0 { distances[hit] } else { 0 }
  })
}

proof fn nudging_drifts_less(tour: [Int], distances: [Int], lap: [Int], drift: Int) {
  spec steps = lap.size
  spec hits = tour.size

  require is_tour_within(tour, lap, hits, drift), distances.size == hits
  require every hit, distance in distances {
    if offset(tour, hit, steps) == 0 { is_short_move(distance, hits, steps, drift) }
  }

  spec after = nudged(tour, distances, steps)
  claim is_rising(after, steps) and drift_of(after, steps) < drift

  // An anchor stops short of the next hit's exact time, and no hit is early.
  prove every hit in 0..hits {
    if offset(tour, hit, steps) == 0 {
      after[hit] < steps and every later in hit + 1..hits { after[hit] < tour[later] }
    }
  }

  prove every hit in 0..hits { 0 < offset(after, hit, steps) <= drift }
}

// If each anchor of a choice could move on, a choice that drifts less would exist.
proof fn some_anchor_is_stuck(free: Pattern, waits: [Int], choice: [Int], least: Int) {
  spec steps = free.cells.size
  spec hits = choice.size

  require free.offers(choice, hits), free.has_none_below(least, hits)
  require free.has_waits(waits), drift_of(choice, steps) == least

  claim any hit, step in choice {
    is_anchored(choice, hit, steps, least) and not can_move_on(step, waits, hits, least)
  }

  if every hit, step in choice {
    if is_anchored(choice, hit, steps, least) { can_move_on(step, waits, hits, least) }
  } {
    first = earliest_hit(choice, hits, steps)
    anchor = choice[first]
    lap = waits[anchor..anchor + steps]
    tour = seen_from(choice, first, steps)
    choice_is_a_tour(free, lap, choice, first, least)
    distances = range_list(0, hits).map(hit => waits[choice[source(hit, first, hits)] + 1] + 1)
    prove every hit, distance in distances {
      if offset(tour, hit, steps) == 0 {
        is_short_move(distance, hits, steps, least) and free.sounds(anchor + tour[hit] + distance)
      }
    } by {
      was = source(hit, first, hits)
      moving_shifts_offsets(tour, choice, first, steps - anchor, steps, hit)
      moving_shifts_offsets(tour, choice, first, steps - anchor, steps, 0)
      position_repeats(choice[was] + distance, 1, steps)
      prove is_anchored(choice, was, steps, least)
      prove can_move_on(choice[was], waits, hits, least)
    }

    after = nudged(tour, distances, steps)
    nudging_drifts_less(tour, distances, lap, least)
    moved_steps_are_free(free, anchor, after)
    moving_keeps_shape(after, anchor, steps)
    none_is_below(free, moved(after, anchor, steps), least)
  }
}

proof fn none_is_below(free: Pattern, choice: [Int], least: Int) {
  require free.offers(choice, choice.size), free.has_none_below(least, choice.size)
  claim drift_of(choice, free.cells.size) >= least

  hits_have_room(choice, 0, free.cells.size)
}

proof fn some_anchor_is_searched(
  free: Pattern,
  drifts: [i128?],
  waits: [Int],
  least: Int,
  choice: [Int],
) {
  spec steps = free.cells.size

  require free.offers(choice, choice.size), free.has_drifts(drifts, waits, choice.size)
  require is_least_of(drifts, least), free.has_none_below(least, choice.size)
  require drift_of(choice, steps) <= least

  claim any hit, step in choice {
    is_anchored(choice, hit, steps, least) and is_searched(step, drifts, waits, choice.size, least)
  }

  none_is_below(free, choice, least)
  some_anchor_is_stuck(free, waits, choice, least)
  prove every hit, step in choice {
    if is_anchored(choice, hit, steps, least) { drifts[step] is some(amount) and amount == least }
  } by {
    anchor_drifts_no_more(free, drifts, waits, choice, hit)
  }
}

proof fn least_is_least(free: Pattern, drifts: [i128?], waits: [Int], hits: Int, least: Int) {
  require free.has_drifts(drifts, waits, hits), is_least_of(drifts, least)
  claim free.has_none_below(least, hits)
  claim any anchor in 0..drifts.size { is_searched(anchor, drifts, waits, hits, least) }

  steps = free.cells.size
  prove every choice: [Int] {
    if free.offers(choice, hits) { drift_of(choice, steps) >= least }
  } by {
    anchor_drifts_no_more(free, drifts, waits, choice, earliest_hit(choice, hits, steps))
  }

  start = drifts.find_where(drift => drift is some(amount) and amount == least) else 0
  lap = waits[start..start + steps]
  prove every tour: [Int] {
    if is_tour_within(tour, lap, hits, least) {
      any anchor in 0..drifts.size { is_searched(anchor, drifts, waits, hits, least) }
    }
  } by {
    tour_is_a_choice(free, lap, start, tour, least)
    some_anchor_is_searched(free, drifts, waits, least, moved(tour, start, steps))
  }
}

// Whichever of two choices outranks the other is the best from each anchor that the other is.
proof fn the_winner_covers_both(
  free: Pattern,
  one: [Int],
  other: [Int],
  drift: Int,
  priority: Priority,
) {
  require one.size == other.size > 0

  spec steps = free.cells.size
  claim every anchor in 0..steps {
    if outranks(one, other, steps, priority) {
      if free.has_none_outranking(other, anchor, drift, priority) {
        free.has_none_outranking(one, anchor, drift, priority)
      }
    } else {
      if free.has_none_outranking(one, anchor, drift, priority) {
        free.has_none_outranking(other, anchor, drift, priority)
      }
    }
  }

  prove every rival: [Int] {
    if rival.size > 0 {
      if outranks(one, other, steps, priority) {
        if outranks(rival, one, steps, priority) { outranks(rival, other, steps, priority) }
      } else {
        if outranks(rival, other, steps, priority) { outranks(rival, one, steps, priority) }
      }
    }
  }
}

proof fn searched_anchors_are_enough(
  free: Pattern,
  drifts: [i128?],
  waits: [Int],
  least: Int,
  best: [Int],
  priority: Priority,
) {
  spec steps = free.cells.size

  require free.offers(best, best.size), drift_of(best, steps) <= least
  require free.has_drifts(drifts, waits, best.size)
  require is_least_of(drifts, least), free.has_none_below(least, best.size)
  require every anchor in 0..steps {
    if is_searched(anchor, drifts, waits, best.size, least) {
      free.has_none_outranking(best, anchor, least, priority)
    }
  }

  claim every rival: [Int] {
    if free.offers(rival, best.size) { not outranks(rival, best, steps, priority) }
  } by {
    if drift_of(rival, steps) <= least {
      some_anchor_is_searched(free, drifts, waits, least, rival)
    }
  }
}
