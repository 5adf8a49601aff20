// Shows that taking each hit as early as it can go gives the least drift from an anchor.

part of evenbeats

// Each hit is on the first step whose offset is at least the delay. With no delay, that's its
// exact time, or the first step after it.
spec fn is_delayed(choice: [Int], delay: Int, steps: Int) -> Bool {
  is_rising(choice, steps)
    and every hit in 0..choice.size { delay <= offset(choice, hit, steps) < delay + choice.size }
}

// There's a wait for each step of two cycles, which is 0 on just the pattern's hits.
spec fn Pattern.has_waits(self, waits: [Int]) -> Bool {
  waits.size == 2 * @cells.size and every step, wait in waits { (wait == 0) == @sounds(step) }
}

// Each wait leads to the first step from there whose wait is 0, or else past the end.
spec fn are_waits(waits: [Int]) -> Bool {
  every step, wait in waits {
    0 <= wait <= max_steps
      and (step + wait >= waits.size or waits[step + wait] == 0)
      and every rest in step..min(step + wait, waits.size) { waits[rest] != 0 }
  }
}

// A *tour* is a choice of free steps as it's seen from its anchor.
spec fn is_tour(tour: [Int], lap: [Int], hits: Int) -> Bool {
  tour.size == hits
    and is_rising(tour, lap.size)
    and tour[0] == 0
    and every hit, step in tour { lap[step] == 0 and offset(tour, hit, lap.size) >= 0 }
}

spec fn is_tour_within(tour: [Int], lap: [Int], hits: Int, drift: Int) -> Bool {
  is_tour(tour, lap, hits) and every hit in 0..hits { offset(tour, hit, lap.size) <= drift }
}

spec fn has_tour(lap: [Int], hits: Int, drift: Int) -> Bool {
  opaque

  any tour: [Int] { is_tour_within(tour, lap, hits, drift) }
}

// Some tour drifts this little and none drifts less, or else there's no tour.
spec fn is_least_drift(drift: i128?, lap: [Int], hits: Int) -> Bool {
  (if drift is some(least) {
    0 <= least <= max_steps_squared and has_tour(lap, hits, least)
  })
    and every tour: [Int] {
      if is_tour(tour, lap, hits) { drift is some(least) and least <= drift_of(tour, lap.size) }
    }
}

proof fn tour_is_found(tour: [Int], lap: [Int], drift: Int) {
  require is_tour_within(tour, lap, tour.size, drift), tour.size <= lap.size <= max_steps
  claim has_tour(lap, tour.size, drift)
}

proof fn due_is_earliest(due: [Int], tour: [Int], hit: Int, steps: Int) {
  require is_delayed(due, 0, steps), tour.size == due.size, 0 <= hit < due.size
  claim (offset(tour, hit, steps) >= 0) == (due[hit] <= tour[hit])
}
