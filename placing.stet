// Placed voices, which are as even in time as the other voices leave room for.

part of evenbeats

// Returns a voice of `hits` in `steps`, whose hits are always more than `clearance` steps from
// those of the others. Of all such voices it has the least drift, then the least sum of squared
// distances between its hits, then the earliest first hit, and then the latest second, third and so
// on.
pub fn place_voice(hits: Int, steps: Int, others: [Pattern], clearance: Int = 0) -> Pattern
    fails Problem {
  if clearance < 0 { fail :negative_clearance }
  if steps < 1 { fail :no_steps }
  free = free_steps(steps, others, clearance)
  check_fit(hits, free.hits())

  var cells = List.filled(steps, false)
  if hits > 0 {
    for step in best_choice(hits, free) { cells[step] = true }
  }

  Pattern { cells }
}

// The size of a voice that's yet to be placed.
pub data Counts { hits: Int, steps: Int }

// Returns a voice for each of the counts. Each is placed around the others and the voices before
// it, which never move to make room for it.
pub fn place_voices(counts: [Counts], others: [Pattern], clearance: Int = 0) -> List<Pattern>
    fails Problem {
  if clearance < 0 { fail :negative_clearance }

  var voices = copy others
  for wanted in counts {
    voices.push(place_voice(wanted.hits, wanted.steps, voices, clearance))
  }

  voices.split_off(others.size)
}

// Returns the steps that the hits go on, in order.
fn best_choice(hits: Int, free: Pattern) -> List<Int> {
  proved require 0 < hits <= free.hits()

  steps = free.steps()
  due = due_steps(hits, steps)
  waits = waits_for(free)
  drifts = List.filled_by(steps, anchor => least_drift(waits[anchor..anchor + steps], due))
  least = drifts.filter_map(drift => drift).min() else panic("there are enough free steps")

  var best: Candidate? = none
  for anchor, drift in drifts {
    if drift != least { continue }

    // With a step of drift or more, one of a choice's anchors is just before a taken step, or they
    // could all move on and drift less. So the other anchors have nothing new to find.
    if least >= hits and waits[anchor + 1] == 0 { continue }

    lap = waits[anchor..anchor + steps]
    tour = smoothest(lap, due, least, steps - anchor)
    choice = moved_later(tour, anchor, steps)
    proof smoothest_is_best(free, lap, anchor, least, tour)
    candidate = Candidate { squares: sum_of_squares(choice, steps), choice }
    if best is not some(rival) or candidate.beats(rival) { best = candidate }
  }

  (best else panic("some anchor has the least drift")).choice
}

data Candidate { squares: i128, choice: List<Int> }

fn Candidate.beats(self, rival: Candidate) -> Bool {
  if @squares != rival.squares { return @squares < rival.squares }
  if @choice[0] != rival.choice[0] { return @choice[0] < rival.choice[0] }
  @choice > rival.choice
}

// Moves each hit later, and brings those that pass the end of the cycle round to its front.
fn moved_later(choice: [Int], distance: Int, steps: Int) -> List<Int> {
  proved require is_rising(choice, steps) and 0 <= distance < steps <= 1 << 48
  claim result == moved(choice, distance, steps)

  split = choice.partition_point(step => step + distance < steps)
  choice[split..].map(step => step + distance - steps)
    + choice[..split].map(step => step + distance)
}

fn sum_of_squares(choice: [Int], steps: Int) -> i128 {
  proved require is_rising(choice, steps) and steps <= 1 << 48
  claim result == squares_of(choice, steps)

  var total = i128(0), next = choice[0] + steps
  for hit, step in reverse choice {
    invariant next == step_of(choice, hit, steps) and total == squares_from(choice, hit, steps)
    invariant 0 <= total <= steps * (choice[0] + steps - next)

    distance = next - step
    total += i128(distance) * distance
    next = step
  }

  total
}

// The choice has the smaller sum of squares, or else the earlier first hit, or else the later hit
// where the two first differ.
pub spec fn is_smoother(choice: [Int], rival: [Int], steps: Int) -> Bool {
  require choice.size > 0 and rival.size > 0

  squares = squares_of(choice, steps)
  rival_squares = squares_of(rival, steps)
  if squares != rival_squares { return squares < rival_squares }
  choice[0] < rival[0] or (choice[0] == rival[0] and choice > rival)
}
