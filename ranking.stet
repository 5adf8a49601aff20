// Says which choice of steps is best, in the terms that placing's and landing's claims use. None of
// it runs, and none of it calls the code that it judges.
//
// A *choice* is the steps that a voice's hits go on, in order. Offsets and drifts are multiplied by
// the number of hits, to keep them whole.

part of evenbeats

// These are that many free steps, in order.
pub spec fn is_choice(
  choice: [Int],
  hits: Int,
  steps: Int,
  others: [Pattern],
  clearance: Int,
) -> Bool {
  choice.size == hits
    and is_rising(choice, steps)
    and every step in choice { is_free(step, steps, others, clearance) }
}

// At least one step of the cycle, with each after the one before.
pub spec fn is_rising(choice: [Int], steps: Int) -> Bool {
  choice.size > 0 and every hit, step in choice {
    0 <= step < steps and every earlier in 0..hit { choice[earlier] < step }
  }
}

// The steps that its hits are on, in order.
pub spec fn Pattern.hit_steps(self) -> [Int] {
  range_list(0, @cells.size).filter(step => @cells[step])
}

// The choice drifts less than its rival, or as much but is smoother.
pub spec fn is_better(choice: [Int], rival: [Int], steps: Int) -> Bool {
  require choice.size > 0 and rival.size > 0

  drift_of(choice, steps) < drift_of(rival, steps)
    or (drift_of(choice, steps) == drift_of(rival, steps) and is_smoother(choice, rival, steps))
}

// The choice has the smaller sum of squares, or else the earlier first hit, or else the later hit
// where the two first differ.
pub spec fn is_smoother(choice: [Int], rival: [Int], steps: Int) -> Bool {
  require choice.size > 0 and rival.size > 0

  squares = squares_of(choice, steps)
  rival_squares = squares_of(rival, steps)
  if squares != rival_squares { return squares < rival_squares }
  choice[0] < rival[0] or (choice[0] == rival[0] and choice > rival)
}

// Between choices that drift equally, whether the least squares or the earliest first hit counts
// for more. Placing uses `:squares`. Landing uses `:first_hit`, on a cycle that's turned to start
// on the landing step, so that a choice with a hit there wins even if its squares are larger.
type Priority = squares | first_hit

// The choice is better than its rival, unless the priority has their first hits decide.
spec fn outranks(choice: [Int], rival: [Int], steps: Int, priority: Priority) -> Bool {
  require choice.size > 0 and rival.size > 0

  drifts_equally = drift_of(choice, steps) == drift_of(rival, steps)
  if priority == :first_hit and drifts_equally and choice[0] != rival[0] {
    choice[0] < rival[0]
  } else {
    is_better(choice, rival, steps)
  }
}

// The largest offset minus the smallest.
pub spec fn drift_of(choice: [Int], steps: Int) -> Int {
  require choice.size > 0

  offset(choice, latest_hit(choice, choice.size, steps), steps)
    - offset(choice, earliest_hit(choice, choice.size, steps), steps)
}

// How far a hit is after its exact time, multiplied by the number of hits.
pub spec fn offset(choice: [Int], hit: Int, steps: Int) -> Int {
  require 0 <= hit < choice.size

  choice[hit] * choice.size - hit * steps
}

// Of the first `count` hits, one with the largest offset.
pub spec fn latest_hit(choice: [Int], count: Int, steps: Int) -> Int {
  require 0 < count <= choice.size
  decreases count
  claim 0 <= result < count
  claim every hit in 0..count { offset(choice, hit, steps) <= offset(choice, result, steps) }

  if count == 1 { return 0 }
  rival = latest_hit(choice, count - 1, steps)
  if offset(choice, count - 1, steps) > offset(choice, rival, steps) { count - 1 } else { rival }
}

// Of the first `count` hits, one with the smallest offset.
pub spec fn earliest_hit(choice: [Int], count: Int, steps: Int) -> Int {
  require 0 < count <= choice.size
  decreases count
  claim 0 <= result < count
  claim every hit in 0..count { offset(choice, hit, steps) >= offset(choice, result, steps) }

  if count == 1 { return 0 }
  rival = earliest_hit(choice, count - 1, steps)
  if offset(choice, count - 1, steps) < offset(choice, rival, steps) { count - 1 } else { rival }
}

// The sum of the squared distances from each hit to the next, and from the last round to the first.
pub spec fn squares_of(choice: [Int], steps: Int) -> Int { squares_from(choice, 0, steps) }

pub spec fn squares_from(choice: [Int], hit: Int, steps: Int) -> Int {
  require 0 <= hit <= choice.size
  decreases choice.size - hit

  if hit == choice.size { return 0 }
  square(step_of(choice, hit + 1, steps) - choice[hit]) + squares_from(choice, hit + 1, steps)
}

// The step that a hit is on. The one after the last is the first again, a cycle later.
pub spec fn step_of(choice: [Int], hit: Int, steps: Int) -> Int {
  require 0 <= hit <= choice.size and choice.size > 0

  if hit < choice.size { choice[hit] } else { choice[0] + steps }
}

pub spec fn square(number: Int) -> Int { number * number }

// How far each hit is after step `start`, in order round the cycle from there.
pub spec fn counted_from(choice: [Int], start: Int, steps: Int) -> [Int] {
  claim result.size == choice.size

  moved(choice, steps - start, steps)
}

// What `moved_later` returns.
spec fn moved(choice: [Int], distance: Int, steps: Int) -> [Int] {
  claim result.size == choice.size

  split = hits_before(choice, steps - distance)
  choice[split..].map(step => step + distance - steps)
    + choice[..split].map(step => step + distance)
}

// How many of the hits come before this step.
spec fn hits_before(choice: [Int], end: Int) -> Int {
  claim 0 <= result <= choice.size

  choice.find_where(step => step >= end) else choice.size
}
