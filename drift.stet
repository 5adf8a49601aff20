// Finds the least that a voice on the free steps can drift.
//
// A choice drifts the same wherever its cycle is taken to start. So each is looked at from its
// *anchor*, which is a hit with the smallest offset. With steps and hits counted from there, no hit
// comes before its exact time, and the drift is how late the latest one is. Offsets and drifts are
// multiplied by the number of hits, to keep them whole.

part of evenbeats

// Returns the steps of the unrotated basic rhythm, which are the earliest that aren't early.
fn due_steps(hits: Int, steps: Int) -> List<Int> {
  List.filled_by(hits, hit => Int((i128(hit) * steps + hits - 1) / hits))
}

// For each step of two cycles, returns how long it is until a free step, or else until their end.
// Any one cycle of this is called a *lap*, and is the view from the anchor that it starts on.
fn waits_for(free: Pattern) -> List<Int> {
  var waits = List.filled(2 * free.steps(), 0), wait = 0
  for step in reverse 0..waits.size {
    wait = if free.is_hit(step) { 0 } else { wait + 1 }
    waits[step] = wait
  }

  waits
}

// Returns the least drift of the choices that are anchored at the start of this lap, or none if
// there aren't any. Each hit takes the first step that it can, since waiting helps no later one.
fn least_drift(lap: [Int], due: [Int]) -> i128? {
  if lap[0] > 0 { return none }

  var drift = i128(0), after_last = 0
  for hit, due_step in due {
    earliest = max(due_step, after_last)
    if earliest >= lap.size { return none }
    step = earliest + lap[earliest]
    if step >= lap.size { return none }

    drift = max(drift, i128(step) * due.size - i128(hit) * lap.size)
    after_last = step + 1
  }

  drift
}
