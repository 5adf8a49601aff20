// Shows that the best choice in a cycle that's turned to start on the landing step is the one to
// land.

part of evenbeats

// The choice drifts no more than its rival. If the rival drifts as little and has a hit on `start`,
// so does the choice, and the rival doesn't win the tie.
spec fn lands_as_well(choice: [Int], rival: [Int], start: Int, steps: Int) -> Bool {
  require choice.size > 0 and rival.size > 0

  drift_of(choice, steps) <= drift_of(rival, steps)
    and if rival.has(start) {
      (choice.has(start) or drift_of(choice, steps) < drift_of(rival, steps))
        and not is_better(
          counted_from(rival, start, steps),
          counted_from(choice, start, steps),
          steps,
        )
    }
}

proof fn counting_starts_on_the_hit(choice: [Int], start: Int, steps: Int) {
  require is_rising(choice, steps), 0 <= start < steps
  claim choice.has(start) == (counted_from(choice, start, steps)[0] == 0)
}

proof fn counting_undoes_moving(counted: [Int], start: Int, steps: Int) {
  require is_rising(counted, steps), 0 <= start < steps
  claim counted_from(moved(counted, start, steps), start, steps) == counted

  moving_renumbers(counted, start, steps)
  moving_renumbers(moved(counted, start, steps), steps - start, steps)
}

proof fn counted_steps_are_free(free: Pattern, turned: Pattern, start: Int, choice: [Int]) {
  spec steps = free.cells.size

  require turned.is_rotation_of(free, -start), 0 <= start < steps, free.offers(choice, choice.size)

  claim turned.offers(counted_from(choice, start, steps), choice.size)
}

proof fn turning_back_keeps_the_best(free: Pattern, turned: Pattern, start: Int, counted: [Int]) {
  spec steps = free.cells.size
  spec choice = moved(counted, start, steps)

  require turned.is_rotation_of(free, -start),
    0 <= start < steps,
    turned.offers(counted, counted.size)
  require every rival: [Int] {
    if turned.offers(rival, counted.size) { not outranks(rival, counted, steps, :first_hit) }
  }

  claim free.offers(choice, counted.size)
  claim every rival: [Int] {
    if free.offers(rival, counted.size) { lands_as_well(choice, rival, start, steps) }
  }

  moved_steps_are_free(free, start, counted)
  moving_keeps_shape(counted, start, steps)
  counting_undoes_moving(counted, start, steps)
  counting_starts_on_the_hit(choice, start, steps)
  prove every rival: [Int] {
    if free.offers(rival, counted.size) { lands_as_well(choice, rival, start, steps) }
  } by {
    counted_steps_are_free(free, turned, start, rival)
    moving_keeps_shape(rival, steps - start, steps)

    // A rival with a hit on `start` has the earliest first hit that there can be, counted from
    // there.
    counting_starts_on_the_hit(rival, start, steps)
    prove not outranks(counted_from(rival, start, steps), counted, steps, :first_hit)
  }
}
