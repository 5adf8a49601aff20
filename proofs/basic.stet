// Shows that the best delay that fits gives the best of all choices.

part of evenbeats

// The step's phase is less than `hits` after the delay.
spec fn is_played(step: Int, delay: Int, hits: Int, steps: Int) -> Bool {
  require steps > 0

  (step * hits - delay).floor_mod(steps) < hits
}

// With this delay, the hits are all within the cycle, and on its free steps.
spec fn Pattern.fits_delay(self, delay: Int, hits: Int) -> Bool {
  -hits < delay <= @cells.size - hits and every step, is_free in @cells {
    if is_played(step, delay, hits, @cells.size) { is_free }
  }
}

// No other delay that fits has an earlier first hit, or the same one and is longer.
spec fn Pattern.has_best_delay(self, delay: Int, hits: Int) -> Bool {
  hits > 0 and @fits_delay(delay, hits) and {
    first_hit = delay.ceil_div(hits)
    every rival: Int {
      if @fits_delay(rival, hits) {
        (first_hit - 1) * hits < rival <= delay or first_hit * hits < rival
      }
    }
  }
}

// The choice is the best there is, whichever the priority.
spec fn Pattern.has_steady_best(self, choice: [Int], hits: Int) -> Bool {
  @offers(choice, hits) and every rival: [Int] {
    if @offers(rival, hits) {
      not outranks(rival, choice, @cells.size, :squares)
        and not outranks(rival, choice, @cells.size, :first_hit)
    }
  }
}

// These mark the phases of the steps before `end` that aren't free.
spec fn Pattern.has_taken_phases(self, phases: [Bool], hits: Int, end: Int) -> Bool {
  phases.size == @cells.size and 0 <= end <= @cells.size and every phase, is_taken in phases {
    is_taken == any step in 0..end {
      not @cells[step] and (step * hits).floor_mod(@cells.size) == phase
    }
  }
}

proof fn waits_show_what_fits(free: Pattern, phases: Pattern, waits: [Int], delay: Int, hits: Int) {
  spec steps = free.cells.size
  spec start = delay.floor_mod(steps)

  require 0 < hits <= steps, -hits < delay <= steps - hits
  require free.has_taken_phases(phases.cells, hits, steps),
    phases.has_waits(waits),
    are_waits(waits)

  claim (waits[start] >= hits) == free.fits_delay(delay, hits)

  if waits[start] >= hits {
    prove every step, is_free in free.cells {
      if is_played(step, delay, hits, steps) { is_free }
    } by {
      distance = (step * hits - delay).floor_mod(steps)
      position_moves(delay, distance, steps)
      position_moves(step * hits - delay, delay, steps)
    }
  } else {
    // The wait ends on a taken step's phase, and that step would be played.
    prove phases.sounds(start + waits[start])
  }
}

proof fn delayed_choice_is_played(choice: [Int], delay: Int, steps: Int, step: Int) {
  spec hits = choice.size

  require is_delayed(choice, delay, steps), 0 <= step < steps

  claim -hits < delay <= steps - hits
  claim is_played(step, delay, hits, steps) == choice.has(step)

  hits_have_room(choice, 0, steps)
  if not choice.has(step) and is_played(step, delay, hits, steps) {
    hit = (step * hits - delay).floor_div(steps)
    prove 0 <= offset(choice, hit, steps) - delay < hits
  }
}

proof fn delay_fits_if_offered(free: Pattern, choice: [Int], delay: Int) {
  spec steps = free.cells.size

  require is_delayed(choice, delay, steps)

  claim free.fits_delay(delay, choice.size) == free.offers(choice, choice.size)

  delayed_choice_is_played(choice, delay, steps, 0)
  prove every step in 0..steps {
    is_played(step, delay, choice.size, steps) == choice.has(step)
  } by {
    delayed_choice_is_played(choice, delay, steps, step)
  }
}

spec fn smallest_offset(choice: [Int], steps: Int) -> Int {
  require choice.size > 0

  offset(choice, earliest_hit(choice, choice.size, steps), steps)
}

proof fn steady_choice_has_a_delay(free: Pattern, choice: [Int]) {
  spec steps = free.cells.size

  require free.offers(choice, choice.size), drift_of(choice, steps) < choice.size

  claim is_delayed(choice, smallest_offset(choice, steps), steps)
  claim free.fits_delay(smallest_offset(choice, steps), choice.size)

  delay_fits_if_offered(free, choice, smallest_offset(choice, steps))
}

// From its anchor, such a choice has each hit on its exact time or the first step after it.
proof fn steady_choice_is_due(choice: [Int], steps: Int) {
  spec hits = choice.size

  require is_rising(choice, steps), drift_of(choice, steps) < hits

  spec tour = seen_from(choice, earliest_hit(choice, hits, steps), steps)
  claim tour.size == hits and is_delayed(tour, 0, steps)
  claim drift_of(tour, steps) == drift_of(choice, steps)
  claim squares_of(tour, steps) == squares_of(choice, steps)

  anchor = earliest_hit(choice, hits, steps)
  distance = steps - choice[anchor]
  moving_keeps_shape(choice, distance, steps)
  prove every hit in 0..hits { 0 <= offset(tour, hit, steps) < hits } by {
    moving_shifts_offsets(tour, choice, anchor, distance, steps, hit)
  }
}

proof fn longer_delay_is_never_earlier(
  choice: [Int],
  delay: Int,
  rival: [Int],
  rival_delay: Int,
  steps: Int,
) {
  require choice.size == rival.size, delay >= rival_delay
  require is_delayed(choice, delay, steps), is_delayed(rival, rival_delay, steps)
  claim is_never_earlier(choice, rival)
}

proof fn steady_choices_are_alike(choice: [Int], rival: [Int], steps: Int) {
  spec hits = choice.size

  require is_rising(choice, steps), is_rising(rival, steps), rival.size == hits
  require drift_of(choice, steps) < hits, drift_of(rival, steps) < hits

  claim drift_of(choice, steps) == drift_of(rival, steps)
  claim squares_of(choice, steps) == squares_of(rival, steps)

  steady_choice_is_due(choice, steps)
  steady_choice_is_due(rival, steps)
  tour = seen_from(choice, earliest_hit(choice, hits, steps), steps)
  rival_tour = seen_from(rival, earliest_hit(rival, hits, steps), steps)
  longer_delay_is_never_earlier(tour, 0, rival_tour, 0, steps)
  longer_delay_is_never_earlier(rival_tour, 0, tour, 0, steps)
}

proof fn best_delay_is_best(free: Pattern, choice: [Int], delay: Int) {
  spec steps = free.cells.size
  spec hits = choice.size

  require free.has_best_delay(delay, hits), is_delayed(choice, delay, steps), steps <= max_steps

  claim free.has_steady_best(choice, hits)

  prove choice[0] == delay.ceil_div(hits)
  prove every rival: [Int] {
    if free.offers(rival, hits) and drift_of(rival, steps) < hits {
      drift_of(rival, steps) == drift_of(choice, steps)
        and squares_of(rival, steps) == squares_of(choice, steps)
        and (choice[0] < rival[0] or (choice[0] == rival[0] and is_never_earlier(choice, rival)))
    }
  } by {
    steady_choice_has_a_delay(free, rival)
    steady_choices_are_alike(choice, rival, steps)
    rival_delay = smallest_offset(rival, steps)
    prove rival_delay <= offset(rival, 0, steps) and offset(rival, 0, steps) == rival[0] * hits
    if rival_delay <= delay {
      longer_delay_is_never_earlier(choice, delay, rival, rival_delay, steps)
    }
  }
}
