// Lemmas about choices. Most show that one has the same drift and squares wherever its cycle is
// taken to start.

part of evenbeats

// The choice has this many steps, which are all hits of this pattern of free steps.
spec fn Pattern.offers(self, choice: [Int], hits: Int) -> Bool {
  choice.size == hits and is_rising(choice, @cells.size) and every step in choice { @cells[step] }
}

proof fn hits_have_room(tour: [Int], hit: Int, steps: Int) {
  require is_rising(tour, steps), 0 <= hit < tour.size
  decreases tour.size - hit
  claim tour[hit] + tour.size - hit <= steps

  if hit + 1 < tour.size { hits_have_room(tour, hit + 1, steps) }
}

proof fn hits_are_listed(pattern: Pattern, end: Int) {
  require 0 <= end <= pattern.cells.size
  decreases end

  spec listed = range_list(0, end).filter(step => pattern.cells[step])
  claim listed.size == pattern.cells[..end].count(cell => cell)
  claim every hit, step in listed {
    0 <= step < end and pattern.cells[step] and every earlier in 0..hit { listed[earlier] < step }
  }

  if end > 0 { hits_are_listed(pattern, end - 1) }
}

proof fn hits_are_the_choice(pattern: Pattern, choice: [Int]) {
  require choice.is_empty() or is_rising(choice, pattern.cells.size)
  require every step, cell in pattern.cells { cell == choice.has(step) }
  claim pattern.hit_steps() == choice and pattern.hits() == choice.size

  hits_are_listed(pattern, pattern.cells.size)
  prove every step in choice { pattern.hit_steps().has(step) } by {
    prove range_list(0, pattern.cells.size)[step] == step and pattern.cells[step]
  }

  same_members_sorted(pattern.hit_steps(), choice, (a, b) => a < b)
}

// Which hit of a choice this one was, before the hits from `split` on came round to the front.
spec fn source(hit: Int, split: Int, hits: Int) -> Int {
  if hit + split < hits { hit + split } else { hit + split - hits }
}

spec fn is_moved(after: [Int], before: [Int], split: Int, distance: Int, steps: Int) -> Bool {
  after.size == before.size and 0 <= split <= before.size and every hit, step in after {
    step
      == before[source(hit, split, before.size)]
        + distance
        - if hit + split < before.size { steps } else { 0 }
  }
}

proof fn moving_renumbers(choice: [Int], distance: Int, steps: Int) {
  require is_rising(choice, steps), 0 <= distance <= steps

  spec split = hits_before(choice, steps - distance)
  claim every hit, step in choice { (hit < split) == (step + distance < steps) }
  claim is_moved(moved(choice, distance, steps), choice, split, distance, steps)
  claim is_rising(moved(choice, distance, steps), steps)
}

proof fn moving_shifts_offsets(
  after: [Int],
  before: [Int],
  split: Int,
  distance: Int,
  steps: Int,
  hit: Int,
) {
  require is_moved(after, before, split, distance, steps), 0 <= hit < after.size
  claim offset(after, hit, steps)
    == offset(before, source(hit, split, before.size), steps)
      + (distance - steps) * before.size
      + split * steps
}

proof fn moving_keeps_drift(after: [Int], before: [Int], split: Int, distance: Int, steps: Int) {
  require is_moved(after, before, split, distance, steps), before.size > 0
  claim drift_of(after, steps) == drift_of(before, steps)

  hits = before.size
  moving_shifts_offsets(after, before, split, distance, steps, latest_hit(after, hits, steps))
  moving_shifts_offsets(after, before, split, distance, steps, earliest_hit(after, hits, steps))
  latest = source(latest_hit(before, hits, steps), hits - split, hits)
  earliest = source(earliest_hit(before, hits, steps), hits - split, hits)
  moving_shifts_offsets(after, before, split, distance, steps, latest)
  moving_shifts_offsets(after, before, split, distance, steps, earliest)
}

proof fn moving_renumbers_squares(
  after: [Int],
  before: [Int],
  split: Int,
  distance: Int,
  steps: Int,
  hit: Int,
) {
  require is_moved(after, before, split, distance, steps), 0 <= hit <= before.size
  decreases before.size - hit
  claim squares_from(after, hit, steps) + squares_from(before, split, steps)
    == if hit + split < before.size {
      squares_from(before, hit + split, steps) + squares_from(before, 0, steps)
    } else {
      squares_from(before, hit + split - before.size, steps)
    }

  if hit < before.size {
    moving_renumbers_squares(after, before, split, distance, steps, hit + 1)
  }
}

proof fn moving_keeps_shape(choice: [Int], distance: Int, steps: Int) {
  require is_rising(choice, steps), 0 <= distance <= steps

  spec after = moved(choice, distance, steps)
  claim is_rising(after, steps)
  claim drift_of(after, steps) == drift_of(choice, steps)
  claim squares_of(after, steps) == squares_of(choice, steps)

  split = hits_before(choice, steps - distance)
  moving_keeps_drift(after, choice, split, distance, steps)
  moving_renumbers_squares(after, choice, split, distance, steps, 0)
}

proof fn moved_steps_are_free(free: Pattern, anchor: Int, tour: [Int]) {
  spec steps = free.cells.size

  require is_rising(tour, steps),
    0 <= anchor < steps,
    every step in tour { free.sounds(anchor + step) }

  claim free.offers(moved(tour, anchor, steps), tour.size)
}
