// Shows that the smoothest tour from an anchor is the best of the choices that have that anchor.

part of evenbeats

spec fn Pattern.has_lap(self, lap: [Int], anchor: Int) -> Bool {
  lap.size == @cells.size
    and 0 <= anchor < lap.size
    and every step, wait in lap { (wait == 0) == @sounds(anchor + step) }
}

// The search is from this anchor.
spec fn Pattern.has_search(self, search: Search, anchor: Int) -> Bool {
  @has_lap(search.lap, anchor) and search.restart == @cells.size - anchor
}

// No offset is below this hit's, or more than `drift` above it.
spec fn is_anchored(choice: [Int], hit: Int, steps: Int, drift: Int) -> Bool {
  0 <= hit < choice.size and every other in 0..choice.size {
    0 <= offset(choice, other, steps) - offset(choice, hit, steps) <= drift
  }
}

spec fn seen_from(choice: [Int], hit: Int, steps: Int) -> [Int] {
  require 0 <= hit < choice.size

  moved(choice, steps - choice[hit], steps)
}

// No choice with this anchor, and no more than this drift, outranks `best`.
spec fn Pattern.has_none_outranking(
  self,
  best: [Int],
  anchor: Int,
  drift: Int,
  priority: Priority,
) -> Bool {
  opaque

  every rival: [Int] {
    every hit in 0..rival.size {
      if @offers(rival, best.size)
          and rival[hit] == anchor
          and is_anchored(rival, hit, @cells.size, drift) {
        not outranks(rival, best, @cells.size, priority)
      }
    }
  }
}

proof fn entry_follows_restart(tour: [Int], hit: Int, steps: Int, restart: Int) {
  require is_rising(tour, steps), tour[0] == 0, 0 <= hit <= tour.size
  decreases tour.size - hit

  spec entry = max(hit, hits_before(tour, restart))
  claim rank_from(tour, hit, steps, restart).entry_hit == entry
  claim rank_from(tour, hit, steps, restart).entry_step == step_of(tour, entry, steps)

  if hit < tour.size { entry_follows_restart(tour, hit + 1, steps, restart) }
}

proof fn choice_is_a_tour(free: Pattern, lap: [Int], choice: [Int], hit: Int, drift: Int) {
  spec steps = free.cells.size

  require free.offers(choice, choice.size), is_anchored(choice, hit, steps, drift)
  require free.has_lap(lap, choice[hit])

  spec tour = seen_from(choice, hit, steps)
  spec restart = steps - choice[hit]
  claim is_moved(tour, choice, hit, restart, steps)
  claim is_tour_within(tour, lap, choice.size, drift)
  claim rank_from(tour, 0, steps, restart) == Rank {
    squares: squares_of(choice, steps),
    entry_step: choice[0] + restart,
    entry_hit: choice.size - hit,
  }

  moving_renumbers(choice, restart, steps)
  prove every at, step in tour { lap[step] == 0 and 0 <= offset(tour, at, steps) <= drift } by {
    moving_shifts_offsets(tour, choice, hit, restart, steps, at)
  }

  moving_keeps_shape(choice, restart, steps)
  entry_follows_restart(tour, 0, steps, restart)
}

proof fn tour_is_a_choice(free: Pattern, lap: [Int], anchor: Int, tour: [Int], drift: Int) {
  require free.has_lap(lap, anchor), is_tour_within(tour, lap, tour.size, drift)

  spec steps = free.cells.size
  spec choice = moved(tour, anchor, steps)
  spec hit = tour.size - hits_before(tour, steps - anchor)
  claim free.offers(choice, tour.size) and is_anchored(choice, hit, steps, drift)
  claim choice[hit] == anchor and seen_from(choice, hit, steps) == tour

  split = tour.size - hit
  moving_renumbers(tour, anchor, steps)
  moved_steps_are_free(free, anchor, tour)
  prove every at in 0..tour.size {
    0 <= offset(choice, at, steps) - offset(choice, hit, steps) <= drift
  } by {
    moving_shifts_offsets(choice, tour, split, anchor, steps, at)
  }
}

// These take each hit from whichever choice has it later, or earlier.
spec fn later_of(one: [Int], other: [Int]) -> [Int] {
  require one.size == other.size

  range_list(0, one.size).map(hit => max(one[hit], other[hit]))
}

spec fn earlier_of(one: [Int], other: [Int]) -> [Int] {
  require one.size == other.size

  range_list(0, one.size).map(hit => min(one[hit], other[hit]))
}

proof fn uncrossing_is_smoother(a: Int, next_a: Int, b: Int, next_b: Int) {
  claim square(max(next_a, next_b) - max(a, b)) + square(min(next_a, next_b) - min(a, b))
    <= square(next_a - a) + square(next_b - b)
}

proof fn uncrossing_adds_no_squares(one: [Int], other: [Int], hit: Int, steps: Int) {
  require one.size == other.size, 0 <= hit <= one.size
  decreases one.size - hit
  claim squares_from(later_of(one, other), hit, steps)
      + squares_from(earlier_of(one, other), hit, steps)
    <= squares_from(one, hit, steps) + squares_from(other, hit, steps)

  if hit < one.size {
    uncrossing_adds_no_squares(one, other, hit + 1, steps)
    next = step_of(one, hit + 1, steps)
    other_next = step_of(other, hit + 1, steps)
    uncrossing_is_smoother(one[hit], next, other[hit], other_next)
    prove step_of(later_of(one, other), hit + 1, steps) == max(next, other_next)
    prove step_of(earlier_of(one, other), hit + 1, steps) == min(next, other_next)
  }
}

proof fn uncrossing_keeps_anchors(
  free: Pattern,
  one: [Int],
  hit: Int,
  other: [Int],
  other_hit: Int,
  drift: Int,
) {
  spec steps = free.cells.size

  require free.offers(one, one.size), free.offers(other, one.size)
  require is_anchored(one, hit, steps, drift), is_anchored(other, other_hit, steps, drift)
  require hit <= other_hit, one[hit] == other[other_hit]

  spec later = later_of(one, other)
  spec earlier = earlier_of(one, other)
  claim free.offers(later, one.size) and free.offers(earlier, one.size)
  claim later[hit] == one[hit] and earlier[other_hit] == one[hit]
  claim is_anchored(later, hit, steps, drift) and is_anchored(earlier, other_hit, steps, drift)

  prove offset(other, other_hit, steps) <= offset(one, hit, steps)
  prove every at in 0..one.size {
    offset(later, at, steps) == max(offset(one, at, steps), offset(other, at, steps))
      and offset(earlier, at, steps) == min(offset(one, at, steps), offset(other, at, steps))
  }

  prove offset(later, hit, steps) == offset(one, hit, steps)
  prove offset(earlier, other_hit, steps) == offset(other, other_hit, steps)
}

// What `is_smoothest` says about one rival, with steps and hits counted from step 0 again.
proof fn choice_holds_off(
  free: Pattern,
  search: Search,
  best: [Int],
  hit: Int,
  rival: [Int],
  rival_hit: Int,
) {
  spec steps = free.cells.size
  spec drift = search.drift

  require free.offers(best, best.size), free.offers(rival, best.size)
  require is_anchored(best, hit, steps, drift), is_anchored(rival, rival_hit, steps, drift)
  require free.has_search(search, best[hit]), rival[rival_hit] == best[hit]
  require search.is_smoothest(seen_from(best, hit, steps))

  claim if search.priority == :first_hit { best[0] <= rival[0] }
  claim if search.priority == :squares or best[0] == rival[0] {
    squares_of(best, steps) <= squares_of(rival, steps)
  }

  claim if squares_of(best, steps) == squares_of(rival, steps) {
    best[0] <= rival[0]
      and (if best[0] == rival[0] { hit <= rival_hit })
      and if best[0] == rival[0] and hit == rival_hit and is_never_earlier(rival, best) {
        rival == best
      }
  }

  choice_is_a_tour(free, search.lap, best, hit, drift)
  choice_is_a_tour(free, search.lap, rival, rival_hit, drift)
  tour = seen_from(best, hit, steps)
  rival_tour = seen_from(rival, rival_hit, steps)
  hits_have_room(rival_tour, 0, steps)
  prove search.holds_off(tour, rival_tour)
  if hit == rival_hit and is_never_earlier(rival, best) {
    prove is_never_earlier(rival_tour, tour)
    if rival_tour == tour {
      prove every at in 0..best.size { rival[at] == best[at] }
    }
  }
}

// If a rival ties on squares and the first hit, taking the later of each hit from the two ties as
// well. That can't have moved any hit, so the rival has none that's later.
proof fn rival_does_not_outrank(
  free: Pattern,
  search: Search,
  best: [Int],
  hit: Int,
  rival: [Int],
  rival_hit: Int,
) {
  spec steps = free.cells.size
  spec drift = search.drift

  require free.offers(best, best.size), free.offers(rival, best.size)
  require is_anchored(best, hit, steps, drift), is_anchored(rival, rival_hit, steps, drift)
  require free.has_search(search, best[hit]), rival[rival_hit] == best[hit]
  require search.is_smoothest(seen_from(best, hit, steps))
  require drift_of(best, steps) <= drift_of(rival, steps)

  claim not outranks(rival, best, steps, search.priority)

  choice_holds_off(free, search, best, hit, rival, rival_hit)
  if squares_of(best, steps) == squares_of(rival, steps) and best[0] == rival[0] {
    uncrossing_keeps_anchors(free, best, hit, rival, rival_hit, drift)
    uncrossing_adds_no_squares(best, rival, 0, steps)
    choice_holds_off(free, search, best, hit, earlier_of(best, rival), rival_hit)
    choice_holds_off(free, search, best, hit, later_of(best, rival), hit)
    prove later_of(best, rival) == best
    prove is_never_earlier(best, rival)
  }
}

proof fn smoothest_is_best(free: Pattern, search: Search, anchor: Int, tour: [Int]) {
  spec drift = search.drift
  spec steps = free.cells.size
  spec choice = moved(tour, anchor, steps)

  require free.has_search(search, anchor), free.has_none_below(drift, tour.size)
  require search.is_smoothest(tour)

  claim free.offers(choice, tour.size) and drift_of(choice, steps) == drift
  claim free.has_none_outranking(choice, anchor, drift, search.priority)

  tour_is_a_choice(free, search.lap, anchor, tour, drift)
  hit = tour.size - hits_before(tour, steps - anchor)
  prove every rival: [Int] {
    every rival_hit in 0..rival.size {
      if free.offers(rival, tour.size)
          and rival[rival_hit] == anchor
          and is_anchored(rival, rival_hit, steps, drift) {
        not outranks(rival, choice, steps, search.priority)
      }
    }
  } by {
    none_is_below(free, rival, drift)
    rival_does_not_outrank(free, search, choice, hit, rival, rival_hit)
  }
}
