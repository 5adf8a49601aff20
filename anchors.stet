// Finds the best choice of free steps. If a basic rhythm fits, basic.stet has it. Otherwise
// drift.stet gives the least drift from each anchor, and routes.stet the smoothest choice from each
// of those that could win.

part of evenbeats

// Returns the steps that the hits go on, in order. Here and in the rest of the search, `free` is
// the voice's whole cycle, with a hit on each free step.
fn best_choice(hits: Int, free: Pattern, priority: Priority) -> List<Int> {
  proved require 0 < hits <= free.hit_count()
  claim free.offers(result, hits)
  claim every rival: [Int] {
    if free.offers(rival, hits) { not outranks(rival, result, free.cells.size, priority) }
  }

  if basic_choice(hits, free) is some(choice) { return choice }

  steps = free.steps()
  due = due_steps(hits, steps)
  waits = waits_for(free)
  drifts = List.filled_by(steps, anchor => least_drift(waits[anchor..anchor + steps], due))
  prove free.has_drifts(drifts, waits, hits)
  proof some_anchor_has_a_drift(free, drifts, waits, hits)
  least = drifts.filter_map(drift => drift).min() else panic("there are enough free steps")
  prove is_least_of(drifts, least)
  proof least_is_least(free, drifts, waits, hits, least)

  var best: Candidate? = none
  for anchor, drift in drifts {
    invariant if best is some(kept) { free.has_candidate(kept, hits, least) }
    invariant every done in 0..anchor {
      if is_searched(done, drifts, waits, hits, least) {
        best is some(kept) and free.has_none_outranking(kept.choice, done, least, priority)
      }
    }

    if drift != least { continue }

    // An anchor can move on to the next free step if that's within the drift, and before the next
    // hit is due. If all of a choice's anchors could, it would drift less. So each choice is found
    // from an anchor that can't.
    move = i128(waits[anchor + 1] + 1) * hits
    if move <= least and move < steps { continue }

    candidate = best_from_anchor(anchor, free, waits, due, least, priority)
    if best is some(rival) {
      proof the_winner_covers_both(free, candidate.choice, rival.choice, least, priority)
    }

    if best is not some(rival) or candidate.beats(rival, priority) { best = candidate }
  }

  winner = best else panic("some anchor has the least drift")
  proof searched_anchors_are_enough(free, drifts, waits, least, winner.choice, priority)
  winner.choice
}

// Returns the best of the choices that have this anchor and this drift, which is the least of all.
fn best_from_anchor(
  anchor: Int,
  free: Pattern,
  waits: [Int],
  due: [Int],
  drift: i128,
  priority: Priority,
) -> Candidate {
  proved require 0 <= anchor < free.cells.size and free.has_waits(waits)
  proved require is_delayed(due, 0, free.cells.size)
  proved require is_least_drift(drift, waits[anchor..anchor + free.cells.size], due.size)
  proved require free.has_none_below(drift, due.size)
  claim free.has_candidate(result, due.size, drift)
  claim free.has_none_outranking(result.choice, anchor, drift, priority)

  steps = free.steps()
  lap = waits[anchor..anchor + steps]
  search = Search { lap, due, drift, restart: steps - anchor, priority }
  tour = search.smoothest()
  proof smoothest_is_best(free, search, anchor, tour)
  choice = moved_later(tour, anchor, steps)
  Candidate { squares: sum_of_squares(choice, steps), choice }
}

data Candidate { squares: i128, choice: List<Int> }

// What `outranks` says, for two choices that drift equally.
fn Candidate.beats(self, rival: Candidate, priority: Priority) -> Bool {
  if priority == :first_hit and @choice[0] != rival.choice[0] {
    return @choice[0] < rival.choice[0]
  }

  if @squares != rival.squares { return @squares < rival.squares }
  if @choice[0] != rival.choice[0] { return @choice[0] < rival.choice[0] }
  @choice > rival.choice
}
