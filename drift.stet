// Finds the least that a voice on the free steps can drift.
//
// A choice drifts the same wherever its cycle is taken to start. So each is looked at from its
// *anchor*, which is a hit with the smallest offset. With steps and hits counted from there, no hit
// comes before its exact time, and the drift is how late the latest one is.
//
// A *lap* is the view from one anchor. For each step of one cycle from there, it has the wait until
// a free step, which is 0 if that step is free itself.

part of evenbeats

// Returns the earliest steps whose offsets are at least `delay`. With no delay, that's the
// unrotated basic rhythm.
fn due_steps(hits: Int, steps: Int, delay: Int = 0) -> List<Int> {
  proved require 0 < hits <= steps <= max_steps and -hits < delay <= steps - hits
  claim result.size == hits and is_delayed(result, delay, steps)

  List.filled_by(hits, hit => Int((i128(hit) * steps + delay + hits - 1) / hits))
}

// For each step of two cycles, returns how long it is until a hit, or else until their end.
fn waits_for(pattern: Pattern) -> List<Int> {
  claim pattern.has_waits(result) and are_waits(result)

  var waits = List.filled(2 * pattern.steps(), 0), wait = 0
  for step in reverse 0..waits.size {
    invariant wait == if step < waits.size { waits[step] } else { 0 }
    invariant every done in step..waits.size {
      0 <= waits[done] <= waits.size - done
        and (waits[done] == 0) == pattern.sounds(done)
        and (done + waits[done] == waits.size or pattern.sounds(done + waits[done]))
        and every rest in done..done + waits[done] { not pattern.sounds(rest) }
    }

    wait = if pattern.is_hit(step) { 0 } else { wait + 1 }
    waits[step] = wait
  }

  waits
}

// Returns the least drift of the choices that are anchored at the start of this lap, or none if
// there aren't any. Each hit takes the first step that it can, since waiting helps no later one.
fn least_drift(lap: [Int], due: [Int]) -> i128? {
  proved require are_waits(lap) and is_delayed(due, 0, lap.size)
  claim is_least_drift(result, lap, due.size)

  if lap[0] > 0 { return none }

  var drift = i128(0), after_last = 0
  spec var found: [Int] = []
  for hit, due_step in due {
    invariant found.size == hit and after_last == if hit == 0 { 0 } else { found[hit - 1] + 1 }
    invariant 0 <= after_last <= lap.size
      and 0 <= drift <= max_steps_squared
      and (hit == 0 or found[0] == 0)
    invariant every done, step in found {
      0 <= step < after_last
        and lap[step] == 0
        and 0 <= step * due.size - done * lap.size <= drift
        and every earlier in 0..done { found[earlier] < step }
    }

    invariant every tour: [Int] {
      if is_tour(tour, lap, due.size) {
        after_last <= tour[min(hit, due.size - 1)] + Int(hit == due.size)
          and drift <= drift_of(tour, lap.size)
      }
    }

    prove every tour: [Int] {
      if is_tour(tour, lap, due.size) { due_step <= tour[hit] < lap.size and lap[tour[hit]] == 0 }
    } by {
      due_is_earliest(due, tour, hit, lap.size)
    }

    earliest = max(due_step, after_last)
    if earliest >= lap.size { return none }
    step = earliest + lap[earliest]
    if step >= lap.size { return none }

    prove every tour: [Int] {
      if is_tour(tour, lap, due.size) {
        step <= tour[hit] and step * due.size - hit * lap.size <= drift_of(tour, lap.size)
      }
    } by {
      prove offset(tour, hit, lap.size) - offset(tour, 0, lap.size) <= drift_of(tour, lap.size)
    }

    spec found = found + [step]
    drift = max(drift, i128(step) * due.size - i128(hit) * lap.size)
    after_last = step + 1
  }

  proof tour_is_found(found, lap, drift)
  drift
}
